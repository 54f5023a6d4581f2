#!/usr/bin/env python3
"""A hunt outlasts a killed browser, once its review has shown for two seconds."""
import time

from support.chromium import Browser, new_profile, serve


def give_up_on(browser, button):
    browser.start_hunt(button)
    browser.click("Give up")
    browser.wait_for_text("You missed 12.")


address = serve()
with new_profile() as profile:
    with Browser(profile) as browser:
        browser.visit(address)
        for button in "Start hunting", "Hunt their young", "Hunt their young":
            give_up_on(browser, button)
        time.sleep(2)

    with Browser(profile) as browser:
        browser.visit(address)
        browser.wait_for_text("Continue: Generation 4", patience=15)
