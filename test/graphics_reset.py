#!/usr/bin/env python3
"""The picture comes back by itself after the browser resets its graphics, in winter too."""
import sys
import time

sys.dont_write_bytecode = True
from chromium import open_game

# It reads a small copy, since Chromium takes a canvas that's often read off the GPU.
THUMBNAIL = """{
  const pen = new OffscreenCanvas(100, 50).getContext("2d");
  pen.drawImage(document.querySelector("canvas"), 0, 0, 100, 50);
  [...pen.getImageData(0, 0, 100, 50).data];
}"""

# Gives the page a way to list the picture's canvas, and each layer that a frame copies onto it.
FIND_CANVASES = """{
  const layers = new Set(), pen = CanvasRenderingContext2D.prototype, draw = pen.drawImage;
  pen.drawImage = function (layer, ...where) {
    layers.add(layer);
    draw.call(this, layer, ...where);
  };
  window.canvases = async () => {
    layers.clear();
    for (const _ of [1, 2]) await new Promise(requestAnimationFrame);
    return [document.querySelector("canvas"), ...layers];
  };
}"""


def expect_picture(tab, right):
    """Only the birds, the steam and the falling leaves may differ, which are under 3% of it."""
    deadline = time.monotonic() + 10
    while True:
        shown = tab.value(THUMBNAIL)
        wrong = {byte // 4 for byte in range(len(right)) if abs(shown[byte] - right[byte]) > 24}
        if len(wrong) < 150:
            return
        assert time.monotonic() < deadline, f"{len(wrong)} of 5000 pixels are wrong"
        time.sleep(0.2)


def crash(tab):
    tab.value("""
      window.isRestored = false;
      document.querySelector("canvas").oncontextrestored = () => isRestored = true;
    """)
    tab.send("Browser.crashGpuProcess")
    tab.wait_until("isRestored")


def expect_recovery(tab):
    # The heat takes a moment to show, and winter's leaves to reach the pit.
    time.sleep(3)
    right, saved = tab.value(THUMBNAIL), tab.saved()

    # A browser can reset just one canvas, and a hidden tab has no frame in which to see it lost.
    tab.value(FIND_CANVASES)
    count = tab.value("canvases().then(all => all.length)")
    assert count >= 3
    for number in reversed(range(count)):
        tab.value(f"canvases().then(all => all[{number}].getContext('2d').reset()).then(canvases)")
        expect_picture(tab, right)

    crash(tab)
    expect_picture(tab, right)
    assert tab.saved() == saved


def go_on_to_winter(tab):
    """Runs the year out in a small window, with each frame taken for a long one."""
    tab.resize(320, 240)
    tab.value("""
      const nextFrame = requestAnimationFrame;
      window.requestAnimationFrame = draw => nextFrame(now => draw(100 * now));
      document.querySelector("[aria-label=Fast]").click();
      setInterval(() => {
        const play = document.querySelector(".play");
        if (play?.textContent.trim() == "Play") play.click();
      }, 10);
    """)
    tab.wait_until("document.querySelector('.summary')", seconds=120)
    tab.value("document.querySelector('.summary .primary').click()")
    tab.wait_until("document.querySelector('[aria-label=Winter]')")

    # The reload gives the page back its own frames.
    tab.send("Page.reload")
    tab.resize(1920, 1080)
    tab.wait_until("typeof nextFrame == 'undefined'")
    tab.wait_until("document.querySelector('[aria-label=Winter] canvas')?.width > 1000")


with open_game(1920, 1080) as tab:
    tab.value("document.querySelector('[aria-label=Test]').click()")
    expect_recovery(tab)
    assert tab.effort() == 114
    go_on_to_winter(tab)
    expect_recovery(tab)
