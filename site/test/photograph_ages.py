#!/usr/bin/env python3
"""Reads the age under each photograph of all seven kitchens, in the built site.

A page test can only read a canvas's pixels, which depend on the machine's fonts. So this opens the
site in Chromium with a script that overhears the words as they're drawn.
"""
import chromium
from chromium import CHILDHOOD, SKIPPED_BEND, expect

AGES = [
    (14, 16, 18), (21, 23, 25), (28, 31, 33), (36, 39, 43), (47, 50, 53), (57, 59, 62), (66, 69, 73),
]
PHOTOGRAPHS = ["The left photograph", "The middle photograph", "The right photograph"]

# Keeps the words of the kitchen's first frame, each with the name of the button that lies over it.
LISTENER = """
window.firstFrame = new Promise(resolve => {
  const drawn = [];
  const { fillText } = CanvasRenderingContext2D.prototype;
  CanvasRenderingContext2D.prototype.fillText = function (text, x, y) {
    fillText.call(this, text, x, y);
    if (this.canvas.id !== "kitchen") return;
    const point = this.getTransform().transformPoint({ x, y });
    const box = this.canvas.getBoundingClientRect();
    const scale = box.width / this.canvas.width;
    const button = document.elementFromPoint(box.x + point.x * scale, box.y + point.y * scale);
    if (drawn.push([button?.ariaLabel, text]) === 1) queueMicrotask(() => resolve([...drawn]));
  };
});
"""

with chromium.browser() as browser:
    browser.before_each_page(LISTENER)
    for has_promises in [True, False]:
        for skipped, ages in enumerate(AGES):
            # A script can write to the former place, while the current one's layout is Stet's own.
            # No move is made here, so that stays empty, and each life opens in turn.
            browser.store_in_former_place(CHILDHOOD + SKIPPED_BEND * skipped + ["pinch"], has_promises)
            browser.visit()
            expect(browser.run("firstFrame"),
                   [[photograph, f"Aged {age}"] for photograph, age in zip(PHOTOGRAPHS, ages)])
