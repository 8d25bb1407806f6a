import test_tabs { css, open_tab }
import ./helpers { look_at, shown_score, stars_by_day }

with test_tabs

test "another day has its own clock and stove, and Undo doesn't reach back to the last one" {
  tab = open_tab("/")
  tab.click("Add Serve")
  tab.click("Open the diner")
  look_at(tab, :thursday)
  expect tab.texts(css("time")) == ["10:52"] and tab.is_visible("Open the diner")
  expect tab.is_disabled("Undo")
  tab.click("Hint")
  expect tab.texts(css(".heat")) == [
    "In the iron pan, eggs set at 0.6 minutes and burn at 1.0.",
    "In the copper pan, eggs set at 0.4 minutes and burn at 0.6.",
  ]
}

test "a service that fails earns nothing" {
  tab = open_tab("/")
  tab.click("Skip to the end")
  expect shown_score(tab) == ["6", "22.2", "27"]
  expect tab.count(css(".earned")) == 0 and not tab.is_visible("Next day")
}

test "Next day leads on from Friday to Sunday, and no further" {
  set_time_limit(120s)
  tab = open_tab("/")
  for (day, code, next) in [
    ("friday", "ewkbW-cosC-ewkbW", "Every cook for themselves"),
    ("saturday", "epoksPwbW-epoksPwbW-epoksPwbW", "After you"),
  ] {
    tab.visit("/?day={day}&plan={code}")
    tab.click("Skip to the end")
    tab.click("Next day")
    expect tab.texts(css(".briefing b")) == ["{next}."]
  }

  tab.visit("/?day=sunday&plan=ecwokbsCW-ecwokbsCW-ecwokbsCW")
  tab.click("Skip to the end")
  expect tab.is_visible("Everybody ate!") and not tab.is_visible("Next day")
  expect stars_by_day(tab) == [0, 0, 0, 0, 2, 2, 2]
  expect tab.texts(css(".goal")).map(goal => goal.replace(" ,", ","))
    == ["40 omelets by noon, earned", "within 90 minutes", "with 27 cards or fewer, earned"]
}
