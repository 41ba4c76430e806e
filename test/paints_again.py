#!/usr/bin/env python3
"""The pictures come back by themselves when the browser has restarted its graphics.

No page test can take a 2D canvas away. So this opens the built site in a Chromium whose canvases are
on a GPU that's drawn in software, and crashes that GPU's process.
"""
import sys
import time

import chromium

ON_THE_GPU = [
    "--use-angle=swiftshader",
    "--enable-unsafe-swiftshader",
    "--ignore-gpu-blocklist",
    "--enable-gpu-rasterization",
]

COUNT_RESTORED = """
  window.restored = 0
  addEventListener('contextrestored', () => { restored += 1 }, true)
"""

SHOW_FIRST_CYCLE = """
  const slider = document.querySelector('.spiral input')
  slider.value = 0
  slider.dispatchEvent(new Event('input', { bubbles: true }))
"""


# Reading a canvas's own pixels could move it off the GPU, so this looks at the screen.
def picture(tab, canvas):
    box = f"document.querySelectorAll('canvas')[{canvas}].getBoundingClientRect()"
    clip = {side: tab.evaluate(f"{box}.{side}") for side in ["x", "y", "width", "height"]}
    return tab.call("Page.captureScreenshot", clip={**clip, "scale": 1})["data"]


def still_picture(tab, canvas):
    earlier, later = None, picture(tab, canvas)
    while later != earlier:
        time.sleep(1)
        earlier, later = later, picture(tab, canvas)
    return later


# This finds the canvases on the page, so it covers any that's added later.
def expect_to_outlast_restart(tab):
    canvases = range(tab.evaluate("document.querySelectorAll('canvas').length"))
    before = [still_picture(tab, canvas) for canvas in canvases]
    tab.evaluate("restored = 0")
    tab.call("Browser.crashGpuProcess")
    tab.wait_until(f"restored == {len(canvases)}")
    time.sleep(2)
    changed = [canvas for canvas in canvases if picture(tab, canvas) != before[canvas]]
    if changed:
        sys.exit(f"These canvases don't look as they did before the graphics restarted: {changed}")


def main():
    address = chromium.serve_site()
    with chromium.new_tab(*ON_THE_GPU) as tab:
        window = {"width": 1280, "height": 1500, "deviceScaleFactor": 1, "mobile": False}
        tab.call("Emulation.setDeviceMetricsOverride", **window)
        tab.visit(address, COUNT_RESTORED)
        for label in ["Real time", "Tin pan", "Ajar", *["Pour 50 ml"] * 6, "Leave for 3 months"]:
            tab.click(label)
        tab.click("Back to the sill")
        tab.evaluate(SHOW_FIRST_CYCLE)
        expect_to_outlast_restart(tab)
        caption = tab.evaluate("document.querySelector('figcaption').innerText")
        if caption != "As it came to you: 2 whorls, 0 scars":
            sys.exit(f"The slider has moved, and the spiral is now this: {caption}")

        # Another plant gets new canvases, and the graphics may restart more than once.
        tab.evaluate("document.querySelectorAll('[role=tab]')[1].click()")
        tab.wait_until("document.querySelector('.history h2').innerText.startsWith('Iwahiba')")
        expect_to_outlast_restart(tab)


main()
