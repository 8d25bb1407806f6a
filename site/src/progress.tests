// What's saved, how earlier games are read, and playing on when nothing can be saved.
import test_tabs { BrowserTab, css, open_tab }
import ./helpers {
  best_buttons, brought_back, look_at, minutes_button, notices, open_saved_game, shown_bests,
  shown_cards, shown_code, shown_score, stars_by_day,
}
import ./rules/best { Goal }
import ./rules/days { Day }
import ./steps { play_monday, stored, stored_code }

with test_tabs

fn write(tab: BrowserTab, cook: Str, cards: Str) {
  tab.click("Clear {cook}'s routine")
  tab.click("Give cards to {cook}")
  for card in cards.split_text(", ") { tab.click("Add {card}") }
}

test "nine cards feed the bus and earn two stars, which outlast a reload" {
  tab = open_tab("/")
  write(tab, "Dot", "Fetch eggs, Crack")
  write(tab, "Gus", "Fetch copper, Cook, Serve, Wash copper")
  write(tab, "Mei", "Fetch whisk, Whisk, Wash whisk")
  expect shown_score(tab) == ["0", "0.0", "9"] and tab.count(css(".earned")) == 0

  tab.click("Skip to the end")
  expect tab.is_visible("Everybody ate!") and shown_score(tab) == ["40", "112.8", "9"]
  expect tab.count(css(".days .earned")) == 2
  expect Goal.all.map(goal => tab.count(css(".figure-{goal.name} .earned"))) == [1, 0, 1]

  tab.click("Next day")
  tab.reload()
  expect tab.has_text(css(".briefing"), "Low on gas") and tab.count(css(".figure small")) == 0
  look_at(tab, :monday)
  expect shown_score(tab) == ["0", "0.0", "9"]
  expect shown_bests(tab) == ["best 112.8", "best 9"]
}

// Friday's par is 89 minutes and 9 cards, and these routines are quick but not short.
test "a win is saved when it's been seen to the end, for its own day and by that day's goals" {
  tab = open_tab("/?day=friday&plan=ewkbW-cosC-ewkbW")
  tab.type("Time", "500")
  expect stars_by_day(tab) == [0, 0, 0, 0, 0, 0, 0]
  tab.click("Skip to the end")
  expect stars_by_day(tab) == [0, 0, 0, 0, 2, 0, 0]
  expect tab.texts(css(".goal")).map(goal => goal.replace(" ,", ","))
    == ["40 omelets by noon, earned", "within 89 minutes, earned", "with 9 cards or fewer"]
  expect tab.count(css(".reason")) == 0
  expect tab.count(css(".verdict.won")) == 1 and tab.is_visible("Next day")
}

// This is written out, so that a change that would lose players' games fails here.
test "a game that was saved earlier is still read" {
  tab = open_saved_game(
    `{"day":"thursday","plans":{"thursday":"ewic-kbos-WIC"},"bests":{"tuesday":{"ticks":881,"cards":13},"wednesday":{"ticks":630,"cards":13},"thursday":{"ticks":521,"cards":14}}}`
  )
  expect shown_cards(tab, :dot) == ["Fetch eggs", "Fetch whisk", "Fetch iron", "Fetch copper"]
  expect shown_cards(tab, :gus) == ["Crack", "Whisk", "Cook", "Serve"]
  expect shown_cards(tab, :mei) == ["Wash whisk", "Wash iron", "Wash copper"]
  expect shown_bests(tab) == ["best 52.1", "best 14"]
  expect stars_by_day(tab) == [0, 2, 3, 1, 0, 0, 0]
}

test "a game from before the weekend keeps all that it had, and gains the manager's weekend" {
  tab = open_saved_game(
    `{"day":"friday","plans":{"friday":"ek--W"},"bests":{"friday":{"ticks":880,"cards":14,"quickest":{"code":"ewkbW-cosC-ewkbW","ticks":880,"cards":14},"thriftiest":{"code":"ewkbW-cosC-ewkbW","ticks":880,"cards":14}}}}`
  )
  expect shown_code(tab) == "ek--W" and best_buttons(tab) == (true, true)
  for (day, code) in [
    (Day.saturday, "ewkpbosWP-epwkbosWP-epwkbosWP"),
    (Day.sunday, "ewkbWposP-ewkbWposP-ewkbWposP"),
  ] {
    look_at(tab, day)
    expect shown_code(tab) == code and best_buttons(tab) == (false, false)
    expect tab.count(css(".scoreboard .earned")) == 0 and tab.count(css(".days .earned")) == 2
  }
}

test "a best from before routines were kept has no button until a win equals it" {
  tab = open_saved_game(`{"day":"monday","plans":{},"bests":{"monday":{"ticks":630,"cards":9}}}`)
  expect tab.count(css(".days .earned")) == 3 and best_buttons(tab) == (false, false)
  play_monday(tab, "ek-cosCC-wbW")
  expect tab.is_visible("Everybody ate!") and best_buttons(tab) == (false, false)
  play_monday(tab, "ek-cosC-wbW")
  expect best_buttons(tab) == (false, true) and shown_bests(tab) == ["best 63.0", "best 9"]
}

// This is written out, so that a change that would lose players' routines fails here.
test "routines that were kept earlier are still read, and a damaged code only loses its button" {
  tab = open_saved_game(
    `{"bests":{"monday":{"ticks":630,"cards":9,"quickest":{"code":"eewkkbW-iosI-cosC","ticks":630,"cards":15},"thriftiest":{"code":"xyz","ticks":1128,"cards":9}}}}`
  )
  expect shown_bests(tab) == ["best 63.0", "best 9"] and best_buttons(tab) == (true, false)
  expect brought_back(tab, minutes_button) == "eewkkbW-iosI-cosC"
}

test "a saved game that makes no sense gives way to the manager's Monday" {
  tab = open_saved_game(each("[", `{"day":"someday","plans":{"monday":"xyz"}}`))
  expect tab.has_text(css(".briefing"), "The standoff") and shown_score(tab) == ["0", "0.0", "27"]
}

test "routines that can't be read give way without a word, and the next edit saves over just them" {
  tab = open_saved_game(
    `{"plans":{"monday":"xyz","friday":"ek--W"},"bests":{"monday":{"ticks":630,"cards":9}}}`
  )
  bests = stored(tab).bests
  expect shown_code(tab) == Day.monday.managers_plan().code() and shown_score(tab)[2] == "27"
  expect stars_by_day(tab) == [3, 0, 0, 0, 0, 0, 0]
  expect notices(tab).is_empty() and tab.is_disabled("Undo")
  tab.click("Add Serve")
  expect stored_code(tab, :monday) == "ekiwbosWIs-ewkbWcosC-ekwbiWosI"
  expect stored_code(tab, :friday) == "ek--W" and stored(tab).bests == bests
  expect shown_bests(tab) == ["best 63.0", "best 9"]
}

test "the page says so when an edit can't be saved" {
  tab = open_tab("/?day=monday&plan=ek--")
  tab.set_storage_full(true)
  expect not tab.is_visible("Your changes couldn't be saved on this device.")
  tab.click("Add Serve")
  expect tab.is_visible("Your changes couldn't be saved on this device.")
}

test "the game can still be played and won when nothing can be saved" {
  tab = open_tab("/")
  tab.set_storage_full(true)
  write(tab, "Dot", "Fetch eggs, Crack")
  write(tab, "Gus", "Fetch copper, Cook, Serve, Wash copper")
  write(tab, "Mei", "Fetch whisk, Whisk, Wash whisk")
  tab.click("Skip to the end")
  expect tab.is_visible("Everybody ate!") and stars_by_day(tab) == [2, 0, 0, 0, 0, 0, 0]
  look_at(tab, :tuesday)
  tab.click("Add Serve")
  look_at(tab, :monday)
  expect shown_score(tab) == ["0", "0.0", "9"]
}

test "an edit that couldn't be saved isn't taken for another tab's, and is saved with the next" {
  tab = open_tab("/?day=monday&plan=ek--")
  tab.set_storage_full(true)
  for _ in 0..2 { tab.click("Add Serve") }
  expect shown_code(tab) == "ekss--" and stored_code(tab, :monday) == "ek--"
  tab.set_storage_full(false)
  tab.click("Add Serve")
  expect shown_code(tab) == "eksss--" and stored_code(tab, :monday) == "eksss--"
}
