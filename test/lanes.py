#!/usr/bin/env python3
"""However wide the timeline's lanes are, they show all that's been played of the time in view."""
import sys

sys.dont_write_bytecode = True
from chromium import open_tab

# The edges of the view, and each lane's bars. A bar has its ticks, and its edges in pixels.
READ_LANES = """({
  view: document.querySelector('.lanes').getBoundingClientRect().toJSON(),
  lanes: [...document.querySelectorAll('.lane')].map(lane =>
    [...lane.querySelectorAll('.bar')].map(bar => ({
      from: Number(bar.style.getPropertyValue('--from')),
      to: Number(bar.style.getPropertyValue('--to')),
      left: bar.getBoundingClientRect().left,
      right: bar.getBoundingClientRect().right,
    }))
  ),
})"""


def skip_to_end(tab, day, code):
    tab.open_link(day, code)
    tab.press("Skip to the end")
    return int(tab.run("document.querySelector('[aria-label=Time]').max"))


def lanes_at(tab, tick):
    tab.run(f"""{{
      const slider = document.querySelector('[aria-label=Time]')
      slider.value = {tick}
      slider.dispatchEvent(new Event('input', {{ bubbles: true }}))
    }}""")
    tab.wait_until(f"document.querySelector('.strip').style.getPropertyValue('--now') == {tick}")
    return tab.run(READ_LANES)


# A cook always has a bar, even an idle one. Bars are a pixel apart.
def check_cooks(drawn, end, where):
    for cook, bars in zip(["Dot", "Gus", "Mei"], drawn["lanes"]):
        reached = drawn["view"]["left"]
        for bar in bars:
            assert bar["left"] - reached < 1.5, f"{cook}'s lane is blank before {bar}, {where}."
            reached = max(reached, bar["right"])
        is_whole = bars[-1]["to"] == end or drawn["view"]["right"] - reached < 1.5
        assert is_whole, f"{cook}'s lane is blank after {bars[-1]}, {where}."


with open_tab() as tab:
    tab.set_screen(2560, 1440, 24)
    end = skip_to_end(tab, "monday", "eewkkbW-iosI-cosC")
    assert tab.run("document.querySelector('time').textContent") == "10:43"
    check_cooks(lanes_at(tab, end), end, "at the end")
    check_cooks(lanes_at(tab, 10), end, "at 1.0 minutes")
