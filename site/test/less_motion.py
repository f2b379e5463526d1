#!/usr/bin/env python3
"""Checks that nothing blurs or fades for someone who has asked for less motion.

A page test can't read the styles that are in force.
"""
import chromium
from chromium import AT_SEA, CHILDHOOD, expect

FIRST_LOOK = """
window.firstLook = new Promise(report => new MutationObserver(() => {
  const picture = document.querySelector(".kitchen, .shore");
  if (picture) report([getComputedStyle(picture).filter, getComputedStyle(picture).opacity]);
}).observe(document, { subtree: true, childList: true }));
"""

for moves, buttons in [(CHILDHOOD, ["#pinch"]), (AT_SEA, [])]:
    with chromium.browser() as browser:
        browser.send("Emulation.setEmulatedMedia",
                     features=[{"name": "prefers-reduced-motion", "value": "reduce"}])
        browser.store_old_save(moves)
        browser.before_each_page(FIRST_LOOK)
        browser.visit()
        for button in buttons:
            browser.press(button)
        expect(browser.run("firstLook"), ["none", "1"])
