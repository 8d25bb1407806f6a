import test_tabs { BrowserTab, css, open_tab }
import ./helpers {
  ending_of, look_at, open_saved_game, shown_bests, shown_cards, shown_score, stars_by_day,
}

with test_tabs

fn write(tab: BrowserTab, cook: Str, cards: Str) {
  tab.click("Clear {cook}'s routine")
  tab.click("Give cards to {cook}")
  for card in cards.split_text(", ") { tab.click("Add {card}") }
}

test "nine cards feed the bus and earn two stars, which outlast a reload" {
  tab = open_tab("/")
  write(tab, "Dot", "Fetch eggs, Crack")
  write(tab, "Gus", "Fetch copper, Cook, Serve, Wash copper")
  write(tab, "Mei", "Fetch whisk, Whisk, Wash whisk")
  expect shown_score(tab) == ["0", "0.0", "9"] and tab.count(css(".earned")) == 0

  tab.click("Skip to the end")
  expect tab.is_visible("Everybody ate!") and shown_score(tab) == ["40", "112.8", "9"]
  expect tab.count(css(".days .earned")) == 2
  expect Goal.all.map(goal => tab.count(css(".figure-{goal.name} .earned"))) == [1, 0, 1]

  tab.click("Next day")
  tab.reload()
  expect tab.has_text(css(".briefing"), "Low on gas") and tab.count(css(".figure small")) == 0
  look_at(tab, :monday)
  expect shown_score(tab) == ["0", "0.0", "9"]
  expect shown_bests(tab) == ["best 112.8", "best 9"]
}

test "a service that fails earns nothing" {
  tab = open_tab("/")
  tab.click("Skip to the end")
  expect shown_score(tab) == ["6", "22.2", "27"]
  expect tab.count(css(".earned")) == 0 and not tab.is_visible("Next day")
}

test "another day has its own clock and stove, and Undo doesn't reach back to the last one" {
  tab = open_tab("/")
  tab.click("Add Serve")
  tab.click("Open the diner")
  look_at(tab, :thursday)
  expect tab.texts(css("time")) == ["10:52"] and tab.is_visible("Open the diner")
  expect tab.is_disabled("Undo")
  tab.click("Hint")
  expect tab.texts(css(".heat")) == [
    "In the iron pan, eggs set at 0.6 minutes and burn at 1.0.",
    "In the copper pan, eggs set at 0.4 minutes and burn at 0.6.",
  ]
}

test "two tabs follow each other's edits, and neither can undo the other's" {
  (first, second) = (open_tab("/"), open_tab("/"))
  first.click("Add Serve")
  first.click("Skip to the end")
  second.click("Add Crack")
  expect shown_score(first) == ["0", "0.0", "29"] and first.is_disabled("Undo")

  first.click("Step forward")
  look_at(second, :friday)
  second.click("Add Crack")
  expect shown_score(first) == ["0", "0.1", "29"]
}

test "a saved game that makes no sense gives way to the manager's Monday" {
  tab = open_saved_game(each("[", `{"day":"someday","plans":{"monday":"xyz"}}`))
  expect tab.has_text(css(".briefing"), "The standoff") and shown_score(tab) == ["0", "0.0", "27"]
}

// Friday's par is 89 minutes and 9 cards, and these routines are quick but not short.
test "a win is saved when it's been seen to the end, for its own day and by that day's goals" {
  tab = open_tab("/?day=friday&plan=ewkbW-cosC-ewkbW")
  tab.type("Time", "500")
  expect stars_by_day(tab) == [0, 0, 0, 0, 0, 0, 0]
  tab.click("Skip to the end")
  expect stars_by_day(tab) == [0, 0, 0, 0, 2, 0, 0]
  expect tab.texts(css(".goal")).map(goal => goal.replace(" ,", ","))
    == ["40 omelets by noon, earned", "within 89 minutes, earned", "with 9 cards or fewer"]
  expect tab.count(css(".reason")) == 0
  expect tab.count(css(".verdict.won")) == 1 and tab.is_visible("Next day")
}

test "Next day leads on from Friday to Sunday, and no further" {
  set_time_limit(120s)
  tab = open_tab("/")
  for (day, code, next) in [
    ("friday", "ewkbW-cosC-ewkbW", "Every cook for themselves"),
    ("saturday", "epoksPwbW-epoksPwbW-epoksPwbW", "After you"),
  ] {
    tab.visit("/?day={day}&plan={code}")
    tab.click("Skip to the end")
    tab.click("Next day")
    expect tab.texts(css(".briefing b")) == ["{next}."]
  }

  tab.visit("/?day=sunday&plan=ecwokbsCW-ecwokbsCW-ecwokbsCW")
  tab.click("Skip to the end")
  expect tab.is_visible("Everybody ate!") and not tab.is_visible("Next day")
  expect stars_by_day(tab) == [0, 0, 0, 0, 2, 2, 2]
  expect tab.texts(css(".goal")).map(goal => goal.replace(" ,", ","))
    == ["40 omelets by noon, earned", "within 90 minutes", "with 27 cards or fewer, earned"]
}

test "a slower win keeps the best time, and a loss keeps both bests" {
  tab = ending_of(:monday, "eewkkbW-iosI-cosC")
  expect shown_bests(tab) == ["best 63.0", "best 15"]
  for code in ["ek-cosC-wbW", "e--"] {
    tab.visit("/?day=monday&plan={code}")
    tab.click("Use them")
    tab.click("Skip to the end")
    expect shown_bests(tab) == ["best 63.0", "best 9"]
  }

  expect stars_by_day(tab) == [3, 0, 0, 0, 0, 0, 0]
}

// This is written out, so that a change that would lose players' games fails here.
test "a game that was saved earlier is still read" {
  tab = open_saved_game(
    `{"day":"thursday","plans":{"thursday":"ewic-kbos-WIC"},"bests":{"tuesday":{"ticks":881,"cards":13},"wednesday":{"ticks":630,"cards":13},"thursday":{"ticks":521,"cards":14}}}`
  )
  expect shown_cards(tab, :dot) == ["Fetch eggs", "Fetch whisk", "Fetch iron", "Fetch copper"]
  expect shown_cards(tab, :gus) == ["Crack", "Whisk", "Cook", "Serve"]
  expect shown_cards(tab, :mei) == ["Wash whisk", "Wash iron", "Wash copper"]
  expect shown_bests(tab) == ["best 52.1", "best 14"]
  expect stars_by_day(tab) == [0, 2, 3, 1, 0, 0, 0]
}

test "the game can still be played and won when nothing can be saved" {
  tab = open_tab("/")
  tab.set_storage_full(true)
  write(tab, "Dot", "Fetch eggs, Crack")
  write(tab, "Gus", "Fetch copper, Cook, Serve, Wash copper")
  write(tab, "Mei", "Fetch whisk, Whisk, Wash whisk")
  tab.click("Skip to the end")
  expect tab.is_visible("Everybody ate!") and stars_by_day(tab) == [2, 0, 0, 0, 0, 0, 0]
  look_at(tab, :tuesday)
  tab.click("Add Serve")
  look_at(tab, :monday)
  expect shown_score(tab) == ["0", "0.0", "9"]
}
