#!/usr/bin/env python3
"""A double tap doesn't skip the report on a phone that takes seconds to draw it."""
import time

from support.chromium import Browser, new_profile, serve
from support.seasons import oak_season

address = serve()
with new_profile() as profile, Browser(profile) as browser:
    browser.resize(390, 844, is_phone=True)
    browser.visit(address)
    browser.save(oak_season("tall", 7))
    browser.visit(address)
    x, y = browser.middle_of("See your last family tree")
    browser.send("Emulation.setCPUThrottlingRate", rate=6)

    # The taps are 0.2 s apart, however long the page takes to hear of the second.
    start = time.time()
    for down in start, start + 0.2:
        time.sleep(max(down + 0.04 - time.time(), 0))
        send = "Input.dispatchTouchEvent"
        browser.send(send, type="touchStart", touchPoints=[{"x": x, "y": y}], timestamp=down)
        browser.send(send, type="touchEnd", touchPoints=[], timestamp=down + 0.04)

    time.sleep(2)
    assert "The family tree" in browser.text(), browser.text()
