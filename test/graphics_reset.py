#!/usr/bin/env python3
"""After the browser resets its graphics, every picture comes back, and the clock has waited.

This imitates a reset. With --gpu it crashes a real GPU process, which is slow on a machine that
has to draw that in software.
"""
import sys
import time

from support.chromium import Browser, expect, new_profile, serve
from support.seasons import oak_season

HAS_GPU = "--gpu" in sys.argv
GPU_FLAGS = ["--use-gl=angle", "--use-angle=swiftshader", "--enable-unsafe-swiftshader",
             "--ignore-gpu-blocklist", "--enable-gpu-rasterization"]

# This keeps every pen, on show or not, and the time left when the trunk was lost and restored.
SPY = """
  const pens = new Set(), getContext = HTMLCanvasElement.prototype.getContext, clock = []
  HTMLCanvasElement.prototype.getContext = function (...options) {
    const pen = getContext.apply(this, options)
    pens.add(pen)
    return pen
  }
  function checksum(canvas, left = 0, width = canvas.width) {
    const copy = new OffscreenCanvas(width, canvas.height).getContext("2d", {willReadFrequently: true})
    copy.drawImage(canvas, -left, 0)
    const pixels = new Int32Array(copy.getImageData(0, 0, width, canvas.height).data.buffer)
    return pixels.reduce((sum, pixel) => Math.imul(sum, 31) + pixel | 0, 0)
  }
  function wipe(event, chosen = pens) {
    for (const pen of [...chosen]) {
      pen.reset()
      pen.canvas.dispatchEvent(new Event(event))
    }
  }
  for (const event of ["contextlost", "contextrestored"]) {
    addEventListener(event, ({target}) => {
      if (target.id == "trunk") clock.push(document.querySelector("[role=timer]")?.textContent)
    }, true)
  }
"""


def open_page(profile):
    browser = Browser(profile, GPU_FLAGS if HAS_GPU else [])
    browser.send("Page.enable")
    browser.send("Page.addScriptToEvaluateOnNewDocument", source=SPY)
    return browser


def pictures(browser):
    return browser.run("[...document.querySelectorAll('canvas')].map(it => checksum(it))")


def reset_graphics(browser):
    """Resets the graphics, and waits for every picture to be as it was."""
    before = pictures(browser)
    if HAS_GPU:
        browser.send("Browser.crashGpuProcess")
        time.sleep(1)
    else:
        browser.run("wipe('contextlost')")
        time.sleep(1)
        browser.run("wipe('contextrestored')")
    browser.wait_until(lambda: pictures(browser) == before, "every picture come back", patience=40)


def trunk_halves(browser):
    """Checksums of the trunk to the left of x = 580, and to the right."""
    return browser.run("[0, 1160].map(left => checksum(document.querySelector('#trunk'), left, 1160))")


def expect_catch_on_bark(browser):
    left, right = trunk_halves(browser)
    browser.peck(614, 338)
    browser.wait_for_text("1 of 12 caught")
    browser.wait_until(lambda: trunk_halves(browser)[1] != right, "the larva go")
    expect(trunk_halves(browser)[0], left)


def check_paused_hunt(browser):
    browser.start_hunt("Start hunting")
    browser.click("Pause")
    reset_graphics(browser)
    browser.start_hunt("Keep hunting")
    expect_catch_on_bark(browser)


def check_running_hunt(browser):
    browser.start_hunt("Start hunting")
    reset_graphics(browser)
    lost, restored = [float(left.split()[0]) for left in browser.run("clock")]
    assert lost - restored <= 0.25, f"the clock ran from {lost} to {restored} on a blank trunk"
    browser.wait_until(lambda: browser.time_left() < restored, "the clock go on")


def check_report(browser):
    browser.save(oak_season("tall", 7))
    browser.visit(address)
    browser.click("See your last family tree")
    browser.wait_for_text("The family tree")
    reset_graphics(browser)


def check_every_screen(browser):
    """Whatever canvases a screen has, they come back, however often they're lost."""
    reset_graphics(browser)
    browser.start_hunt("Start hunting")

    # A canvas that's out of sight can be lost by itself.
    browser.run("const unseen = [...pens].filter(pen => !pen.canvas.isConnected)")
    browser.run("wipe('contextlost', unseen); wipe('contextrestored', unseen)")
    left = browser.time_left()
    browser.wait_until(lambda: browser.time_left() < left, "the clock go on")
    expect_catch_on_bark(browser)
    reset_graphics(browser)
    browser.click("Give up")
    browser.wait_for_text("You missed 11.")
    reset_graphics(browser)


# Chromium gives up on a GPU that crashes three times.
checks = [check_paused_hunt, check_running_hunt, check_report]
address = serve()
for check in checks if HAS_GPU else [check_every_screen, *checks]:
    with new_profile() as profile, open_page(profile) as browser:
        browser.visit(address)
        check(browser)
