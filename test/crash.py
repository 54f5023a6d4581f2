#!/usr/bin/env python3
"""Whatever the page has saved outlasts a killed browser, two seconds later."""
import contextlib
import json
import time

from support.chromium import Browser, new_profile, serve
from support.seasons import oak_season

OLD_SEASON = oak_season("wide", 3, wrong_pecks=5)


@contextlib.contextmanager
def until_crash(offer):
    """Opens the page, which has to offer this, and kills the browser two seconds after the block."""
    with Browser(profile) as browser:
        browser.visit(address)
        browser.wait_for_text(offer, patience=15)
        yield browser
        time.sleep(2)


def give_up_on(browser, button):
    browser.start_hunt(button)
    browser.click("Give up")
    browser.wait_for_text("You missed 12.")


def trunk_of(browser, button):
    browser.start_hunt(button)
    return hash(browser.run("document.querySelector('#trunk').toDataURL()"))


address = serve()
with new_profile() as profile:
    with until_crash("Start hunting") as browser:
        for button in "Start hunting", "Hunt their young", "Hunt their young":
            give_up_on(browser, button)

    # A tab with an older version of the page saves a season, which this one goes on with.
    with until_crash("Continue: Generation 4") as browser:
        browser.save(OLD_SEASON)
        browser.visit(address)
        give_up_on(browser, "Continue: Generation 4")

    # A season that was replaced stays replaced, though it was the longer.
    with until_crash("Continue: Generation 5") as browser:
        assert json.loads(browser.run("localStorage.season"))["records"][:3] == OLD_SEASON["records"]
        browser.click("Start hunting")
        time.sleep(1.5)
        give_up_on(browser, "Replace it")
        seen = trunk_of(browser, "Hunt their young")

    # The hunt that was cut short starts again on a new stretch.
    with until_crash("Continue: Generation 2") as browser:
        assert trunk_of(browser, "Continue: Generation 2") != seen, "a stretch was repeated"
