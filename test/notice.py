#!/usr/bin/env python3
"""If the browser won't copy a link, the notice that gives it is all on the screen, and closes."""
import random
import sys

sys.dont_write_bytecode = True
from chromium import open_tab

REFUSE_TO_COPY = """
  navigator.clipboard.writeText = navigator.clipboard.write = () => Promise.reject(new Error())
  document.execCommand = () => false
"""

# Whether the notice is on the screen, and each line of its text and its button are inside it.
FITS = """{
  const notice = document.querySelector('.toast'), contents = new Range()
  contents.selectNodeContents(notice)
  const holds = (outer, inner) =>
    outer.left <= inner.left && inner.right <= outer.right
      && outer.top <= inner.top && inner.bottom <= outer.bottom
  const box = notice.getBoundingClientRect()
  holds(new DOMRect(0, 0, innerWidth, innerHeight), box)
    && [...contents.getClientRects()].every(part => holds(box, part))
}"""


def check(tab, day, code, width, height, font):
    tab.set_screen(width, height, font)
    link = tab.open_link(day, code)
    tab.run(REFUSE_TO_COPY)
    tab.press("Copy a link to these routines")
    tab.wait_until("document.querySelector('.toast')")
    tab.settle()
    assert link in tab.run("document.querySelector('.toast').textContent")
    assert tab.run(FITS), f"The notice for {code} doesn't fit {width} pixels at font {font}."

    box = tab.run("document.querySelector('.toast button').getBoundingClientRect().toJSON()")
    middle = {"x": box["x"] + box["width"] / 2, "y": box["y"] + box["height"] / 2}
    for kind in ["mousePressed", "mouseReleased"]:
        tab.call("Input.dispatchMouseEvent", type=kind, button="left", clickCount=1, **middle)
    tab.wait_until("!document.querySelector('.toast')")


with open_tab() as tab:
    check(tab, "wednesday", "eewkkbWpoeewkbWs-ecwkbosCW-eewkbW", 320, 568, 16)
    check(tab, "wednesday", "-".join(["W" * 16] * 3), 320, 568, 16)

    # Routines run from empty to full, in letters from the narrowest to the widest.
    draw = random.Random(1)
    for width, height in [(320, 568), (568, 320)]:
        for font in [16, 24]:
            for letters in ["W", "iI", "ewicpkbosWICPh"]:
                sizes = [16, draw.randint(0, 16), draw.randint(0, 16)]
                code = "-".join("".join(draw.choices(letters, k=size)) for size in sizes)
                check(tab, draw.choice(["friday", "wednesday"]), code, width, height, font)
