#!/usr/bin/env python3
"""Checks that nothing blurs, fades or slides for someone who has asked for less motion.

A page test can't read the styles that are in force, so this goes through every kind of screen, and
listens for any animation or transition.
"""
import time

import chromium
from chromium import BUSY, CHILDHOOD, NEAR_THE_SEA, expect

LIVED_TO_30 = (
    CHILDHOOD + ["go_round"] + [{"choose": "toil"}] * 8 + ["go_round"] + [{"choose": "toil"}] * 4
    + [{"answer": "let_drop"}, "end_call"] + [{"choose": "toil"}] * 3
    + ["go_round"] + [{"choose": "toil"}] * 3
)

# Each is a saved life, the buttons to press in it, and something that they lead to.
TOURS = [
    (CHILDHOOD[1:], [BUSY, "#pinch", ".spot", "#onward", ".answer"], ".reaction"),
    (LIVED_TO_30, [".let-drop", "#onward", BUSY], ".weary"),
    (NEAR_THE_SEA, [".lake", "dialog .primary", "#sail", ".let-drop", "#onward", ".onward"], ".memoir"),
    (CHILDHOOD, ["main > header button", "dialog .danger"], ".how"),
]

LISTENER = """
window.moved = [];
for (const type of ["animationstart", "transitionrun"]) {
  addEventListener(type, ({ target, animationName, propertyName }) => {
    moved.push(`${target.className || target.localName}: ${animationName ?? propertyName}`);
  }, true);
}

window.firstLooks = {};
new MutationObserver(() => {
  for (const picture of document.querySelectorAll(".kitchen, .shore")) {
    const { filter, opacity } = getComputedStyle(picture);
    firstLooks[picture.className] ??= [filter, opacity];
  }
}).observe(document, { subtree: true, childList: true });
"""


def take_tours(preference):
    moved, first_looks = set(), {}
    for moves, buttons, end in TOURS:
        with chromium.browser() as browser:
            browser.send("Emulation.setEmulatedMedia",
                         features=[{"name": "prefers-reduced-motion", "value": preference}])
            # A script can write to the former place, while the current one's layout is Stet's own.
            browser.store_in_former_place(moves)
            browser.before_each_page(LISTENER)
            browser.visit()
            for button in buttons:
                browser.press(button)
            browser.wait_for(end)
            time.sleep(0.3)
            moved.update(browser.run("moved"))
            first_looks.update(browser.run("firstLooks"))
    return moved, first_looks


moved, first_looks = take_tours("reduce")
expect(sorted(moved), [])
expect(first_looks, {"picture kitchen": ["none", "1"], "picture shore": ["none", "1"]})

_, first_looks = take_tours("no-preference")
expect(first_looks, {
    "picture kitchen": ["blur(14px) brightness(1.4)", "1"],
    "picture shore": ["none", "0"],
})
