// A day's bests, and the buttons that bring back their routines.
import test_tabs { BrowserTab, css, open_blank_tab, open_tab, role }
import ./helpers {
  best_buttons, brought_back, cards_button, ending_of, look_at, minutes_button, shown_bests,
  shown_code, stars_by_day,
}
import ./rules/days { Day }
import ./steps { play_monday, stored_code, take_steps }

with test_tabs

test "a slower win keeps the best time, and a loss keeps both bests" {
  tab = ending_of(:monday, "eewkkbW-iosI-cosC")
  expect shown_bests(tab) == ["best 63.0", "best 15"]
  for code in ["ek-cosC-wbW", "e--"] {
    tab.visit("/?day=monday&plan={code}")
    tab.click("Use them")
    tab.click("Skip to the end")
    expect shown_bests(tab) == ["best 63.0", "best 9"]
  }

  expect stars_by_day(tab) == [3, 0, 0, 0, 0, 0, 0]
}

// These take 112.8 minutes with 9 cards, and 63.0 with 15.
fn win_monday_both_ways(tab: BrowserTab) {
  for code in ["ek-cosC-wbW", "eewkkbW-iosI-cosC"] { play_monday(tab, code) }
}

// These take 102.3 and 109.0 minutes, and the manager's lose.
test "of wins with the fewest cards the quickest is kept, and Restore and a loss change nothing" {
  set_time_limit(120s)
  tab = open_tab("/")
  win_monday_both_ways(tab)
  for code in ["-cosC-ewkbW", "ewkbW--cosC"] { play_monday(tab, code) }
  tab.click(role(:button, "Restore the manager's routines"))
  tab.click("Skip to the end")
  expect shown_bests(tab) == ["best 63.0", "best 9"]
  expect brought_back(tab, cards_button) == "-cosC-ewkbW"
  expect brought_back(tab, minutes_button) == "eewkkbW-iosI-cosC"
}

test "each best's routines outlast Clear, another day and a reload, and come back as an edit" {
  set_time_limit(120s)
  tab = open_tab("/")
  win_monday_both_ways(tab)
  tab.click("Clear Dot's routine")
  look_at(tab, :tuesday)
  expect best_buttons(tab) == (false, false)
  look_at(tab, :monday)
  tab.reload()
  expect brought_back(tab, cards_button) == "ek-cosC-wbW"
  tab.click("Step forward")
  expect brought_back(tab, minutes_button) == "eewkkbW-iosI-cosC"
  expect tab.texts(css(".figure-hurry b")) == ["0.0"]
  expect stored_code(tab, :monday) == "eewkkbW-iosI-cosC"
  for _ in 0..2 { tab.click("Undo") }
  expect shown_code(tab) == "-iosI-cosC"
  for code in ["eewkkbW-iosI-cosC", "ek-cosC-wbW", Day.monday.managers_plan().code()] {
    tab.click("Undo")
    expect shown_code(tab) == code
  }

  expect tab.is_disabled("Undo")
}

test "Saturday's two wins earn three stars, and their routines come back after a reload" {
  set_time_limit(120s)
  (short, quick) =
    ("epoksPwbW-epoksPwbW-epoksPwbW", "eewkkbWposPposP-eewkkbWposPposP-eewkkbWposPposP")
  tab = ending_of(:saturday, short)
  tab.visit("/?day=saturday&plan={quick}")
  tab.click("Use them")
  tab.click("Skip to the end")
  tab.reload()
  expect stars_by_day(tab) == [0, 0, 0, 0, 0, 3, 0] and shown_bests(tab) == ["best 69.7", "best 27"]
  expect brought_back(tab, cards_button) == short and brought_back(tab, minutes_button) == quick
  tab.click("Copy a link to these routines")
  expect (tab.copied() else "").ends_with("/?day=saturday&plan={quick}")
}

test "bringing back routines that are already showing leaves the clock, Undo and Redo alone" {
  play_monday(open_tab("/"), "ek-cosC-wbW")
  tab = open_tab("/")
  take_steps(tab, [:add, :undo, :skip_to_end])
  expect brought_back(tab, each(minutes_button, cards_button)) == "ek-cosC-wbW"
  expect tab.is_visible("Everybody ate!") and tab.is_disabled("Undo") and tab.is_enabled("Redo")
}

test "routines can be brought back by touch or by keyboard" {
  set_time_limit(120s)
  tab = open_blank_tab()
  tab.add_touch_screen()
  win_monday_both_ways(tab)
  tab.tap(cards_button)
  expect shown_code(tab) == "ek-cosC-wbW"
  tab.press_in(minutes_button, each("enter", "space"))
  expect shown_code(tab) == "eewkkbW-iosI-cosC" and tab.is_focused(minutes_button)
}

test "each button stays beside its best, even when the clock shows its widest figure" {
  set_time_limit(120s)
  tab = open_tab("/")
  play_monday(tab, "ek-cosC-wbW")
  for width in [320, 390, 560, 1440] {
    tab.resize(width, 900)
    for (goal, button) in [("hurry", minutes_button), ("economize", cards_button)] {
      (best, box) = (tab.bounding_box(css(".figure-{goal} small")), tab.bounding_box(button))
      expect 0.0 <= box.x - (best.x + best.width) < 10.0 and box.y < best.y
      expect min(box.width, box.height) >= 24.0
    }
  }
}
