#!/usr/bin/env python3
"""A pinch on the picture zooms the page, and digs nothing. A page test can't see the zoom."""
import sys
import time

sys.dont_write_bytecode = True
from chromium import open_game


def touch(tab, kind, fingers):
    tab.send("Input.dispatchTouchEvent", type=kind, touchPoints=fingers)
    time.sleep(0.03)


for first_to_lift in [0, 1]:
    with open_game(390, 800, is_phone=True) as tab:
        before = tab.saved()
        box = tab.value("document.querySelector('canvas').getBoundingClientRect().toJSON()")

        # They're on the sand over the chamber, to either side of its middle.
        def spread(reach):
            x, y = box["x"] + box["width"] * 0.5, box["y"] + box["height"] * 0.55
            return [{"id": 0, "x": x - reach, "y": y}, {"id": 1, "x": x + reach, "y": y}]

        touch(tab, "touchStart", spread(20)[:1])
        touch(tab, "touchStart", spread(20))
        for reach in range(25, 105, 5):
            touch(tab, "touchMove", spread(reach))
        touch(tab, "touchEnd", [spread(100)[first_to_lift]])
        touch(tab, "touchEnd", [])
        tab.wait_until("visualViewport.scale > 1.5", seconds=10)
        assert tab.effort() == 120 and tab.saved() == before
