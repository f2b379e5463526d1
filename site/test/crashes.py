#!/usr/bin/env python3
"""Kills the browser two seconds after each kind of change to the save.

The game has to reopen as it was, and show nothing else on the way, not even for a moment.
"""
import time

import chromium
from chromium import AT_SEA, BUSY, NEAR_THE_SEA, expect

START_OVER = ["main > header button", "dialog .danger"]
FIRST_SCREEN = "This is your life. Most of it is admin."

# Each has the moves of a life in the former place, if any, and then some buttons to press
# before each crash, with the heading that they lead to.
STORIES = [
    (None, [
        ([".onward"], "Age 9"),
        ([BUSY] * 3 + ["#go-round"] + [BUSY] * 7, "Age 19"),
        (START_OVER, FIRST_SCREEN),
        ([], FIRST_SCREEN),
    ]),
    (NEAR_THE_SEA, [([".lake-choice", "dialog .primary"], "Double Maths")]),
    (NEAR_THE_SEA, [(START_OVER, FIRST_SCREEN)]),
    (AT_SEA, [([".primary.onward", "dialog .danger"], "Age 9")]),
]

WATCHER = """
window.screens = [];
new MutationObserver(() => {
  const screen = [...document.querySelectorAll(".panel, .standing, .promises")]
    .map(part => part.textContent).join(" | ");
  if (screen && screen !== screens.at(-1)) screens.push(screen);
}).observe(document, { subtree: true, childList: true, characterData: true });
"""


def crash_and_compare(browser):
    screen = browser.text(".panel, .standing, .promises")
    browser.kill()
    browser.start()
    browser.before_each_page(WATCHER)
    browser.visit()
    time.sleep(0.5)
    expect(browser.run("screens"), [screen])


for former_moves, steps in STORIES:
    with chromium.browser() as browser:
        if former_moves:
            browser.store_in_former_place(former_moves)
            browser.quit()
            browser.start()
        browser.visit()
        for buttons, heading in steps:
            for button in buttons:
                browser.press(button)
            time.sleep(2)
            expect(browser.text("h2"), heading)
            crash_and_compare(browser)

# The page waits to hear what a crash took, but not for ever.
with chromium.browser() as browser:
    browser.before_each_page("indexedDB.open = () => new EventTarget();")
    browser.visit()
    browser.press(".onward")
    expect(browser.text("h2"), "Age 9")
