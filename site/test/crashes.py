#!/usr/bin/env python3
"""Kills the browser two seconds after a move, and checks that the game reopens where it was."""
import sys
import time

import chromium

BUSY = "[data-habit=toil]"
FIRST_SCREEN = "This is your life. Most of it is admin."


def expect(found, wanted):
    if found != wanted:
        sys.exit(f"The game showed {found!r}, and should have shown {wanted!r}.")


def crash(browser):
    time.sleep(2)
    browser.kill()
    browser.start()
    browser.visit()
    time.sleep(1)


with chromium.browser() as browser:
    browser.visit()
    for button in [".onward"] + [BUSY] * 3 + ["#go-round"] + [BUSY] * 7:
        browser.press(button)
    standing = browser.text(".standing")
    crash(browser)
    expect(browser.text("h2"), "Age 19")
    expect(browser.text(".standing"), standing)

    browser.press("main > header button")
    browser.press("dialog .danger")
    crash(browser)
    expect(browser.text("h2"), FIRST_SCREEN)
