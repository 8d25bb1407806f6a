#!/usr/bin/env python3
"""However wide the timeline's lanes are, they show all that's been played of the time in view."""
import sys

sys.dont_write_bytecode = True
from chromium import open_tab

# The edges of the view, and each lane's bars. A bar has its ticks, and its edges in pixels.
READ_LANES = """({
  view: document.querySelector('.lanes').getBoundingClientRect().toJSON(),
  lanes: [...document.querySelectorAll('.lane')].map(lane =>
    [...lane.querySelectorAll('.bar')].map(bar => ({
      from: Number(bar.style.getPropertyValue('--from')),
      to: Number(bar.style.getPropertyValue('--to')),
      left: bar.getBoundingClientRect().left,
      right: bar.getBoundingClientRect().right,
    }))
  ),
})"""


def skip_to_end(tab, day, code):
    tab.open_link(day, code)
    tab.press("Skip to the end")
    return int(tab.run("document.querySelector('[aria-label=Time]').max"))


def lanes_at(tab, tick):
    tab.run(f"""{{
      const slider = document.querySelector('[aria-label=Time]')
      slider.value = {tick}
      slider.dispatchEvent(new Event('input', {{ bubbles: true }}))
    }}""")
    tab.wait_until(f"document.querySelector('.strip').style.getPropertyValue('--now') == {tick}")
    return tab.run(READ_LANES)


# A cook always has a bar, even an idle one. Bars are a pixel apart.
def check_cooks(drawn, end, where):
    for cook, bars in zip(["Dot", "Gus", "Mei"], drawn["lanes"]):
        reached = drawn["view"]["left"]
        for bar in bars:
            gap = min(bar["left"], drawn["view"]["right"]) - reached
            assert gap < 1.5, f"{cook}'s lane is blank before {bar}, {where}."
            reached = max(reached, bar["right"])
        is_whole = bars[-1]["to"] == end or drawn["view"]["right"] - reached < 1.5
        assert is_whole, f"{cook}'s lane is blank after {bars[-1]}, {where}."


def ticks_of(bars):
    return {tick for bar in bars for tick in range(bar["from"], bar["to"])}


# The ticks in which each lane has a bar when the clock is close by, gathered over a whole service.
def survey(tab, end):
    visits = [lanes_at(tab, tick)["lanes"] for tick in [*range(0, end, 100), end]]
    return [set().union(*map(ticks_of, lane)) for lane in zip(*visits)]


# Every one of those ticks that's in view has to have its bar, wherever the clock is.
def check_all(drawn, surveyed, where):
    first, last = drawn["lanes"][1][0], drawn["lanes"][1][-1]
    tick_width = (last["left"] - first["left"]) / (last["from"] - first["from"])
    left, right = [
        first["from"] + (drawn["view"][edge] - first["left"]) / tick_width
        for edge in ["left", "right"]
    ]
    for at, (bars, ticks) in enumerate(zip(drawn["lanes"], surveyed, strict=True)):
        missing = sorted(tick for tick in ticks - ticks_of(bars) if left - 1 < tick < right)
        assert not missing, f"Lane {at} lacks ticks {missing}, {where}."


with open_tab() as tab:
    tab.set_screen(2560, 1440, 24)
    end = skip_to_end(tab, "monday", "eewkkbW-iosI-cosC")
    assert tab.run("document.querySelector('time').textContent") == "10:43"
    check_cooks(lanes_at(tab, end), end, "at the end")
    check_cooks(lanes_at(tab, 10), end, "at 1.0 minutes")

    # In the second, Dot and Mei go home while Gus works on.
    for day, code in [
        ("monday", "eewkkbW-iosI-cosC"),
        ("sunday", "heecwkkbosCWiosI-ecwkbosCW-heecwkkbosCWiosI"),
    ]:
        tab.set_screen(1280, 800, 16)
        end = skip_to_end(tab, day, code)
        surveyed = survey(tab, end)
        for width, font in [(320, 16), (1680, 24), (2560, 16), (2560, 24), (3840, 32), (7680, 72)]:
            tab.set_screen(width, 800, font)
            for tick in [0, 10, 125, end // 2, end - 1, end]:
                drawn, where = lanes_at(tab, tick), f"at tick {tick}, {width} pixels, font {font}"
                check_cooks(drawn, end, where)
                check_all(drawn, surveyed, where)
