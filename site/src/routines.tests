import test_tabs { BrowserTab, css, open_tab, wait }
import ./helpers { look_at, notices, shown_cards, shown_code }
import ./rules/crew { Cook }
import ./rules/days { Day }

with test_tabs

fn with_no_cards() -> BrowserTab {
  tab = open_tab("/")
  for cook in Cook.all { tab.click("Clear {cook.label}'s routine") }
  tab
}

test "cards go to the chosen cook, and can be taken away again" {
  tab = with_no_cards()
  expect tab.is_disabled("Open the diner") and tab.is_disabled("Skip to the end")
  tab.click("Give cards to Gus")
  tab.click("Add Fetch eggs")
  tab.click("Add Crack")
  expect shown_cards(tab, :gus) == ["Fetch eggs", "Crack"] and shown_cards(tab, :dot).is_empty()
  tab.click("Remove Fetch eggs from Gus")
  expect shown_cards(tab, :gus) == ["Crack"] and not tab.is_disabled("Open the diner")
}

test "a seventeenth card is refused, with a reason" {
  tab = open_tab("/")
  for _ in 0..7 { tab.click("Add Serve") }
  expect not tab.is_visible("Dot can only remember 16 cards.")
  tab.click("Add Serve")
  expect shown_cards(tab, :dot).size == 16 and tab.is_visible("Dot can only remember 16 cards.")
}

test "an edit in the middle of service stops it and turns back the clock" {
  tab = open_tab("/")
  tab.set_frame_rate(10)
  tab.click("Open the diner")
  wait(2s)
  tab.click("Clear Dot's routine")
  wait(2s)
  expect tab.texts(css("time")) == ["9:40"] and tab.is_visible("Open the diner")
}

test "each routine shows the card that its cook is on, and what they're doing" {
  tab = open_tab("/")
  tab.click("Skip to the end")
  expect tab.texts(css(".current .words")) == ["Fetch whisk", "Fetch whisk", "Fetch iron"]
  expect tab.texts(css(".doing")) == [
    "waits for the whisk, which Mei has",
    "waits for the whisk, which Mei has",
    "waits for the iron pan, which Dot has",
  ]
}

test "a card is dragged from one cook to another" {
  tab = with_no_cards()
  tab.resize(1280, 900)
  tab.click("Add Crack")
  tab.click("Add Serve")
  tab.drag(css(".routine.dot .words", text: "Serve"), css(".routine.mei ul"))
  expect shown_cards(tab, :dot) == ["Crack"] and shown_cards(tab, :mei) == ["Serve"]
}

test "a card that's dragged to a full routine is refused, with a reason, and that's no edit" {
  tab = open_tab("/?day=monday&plan=eeeeeeeeeeeeeeee-k-")
  tab.resize(1280, 1200)
  tab.drag(css(".routine.gus .words", text: "Crack"), css(".routine.dot ul"))
  expect notices(tab) == ["Dot can only remember 16 cards."]
  expect shown_code(tab) == "eeeeeeeeeeeeeeee-k-"
  tab.click("Undo")
  expect shown_code(tab) == Day.monday.managers_plan().code()
}

test "following Monday's hint, by moving one card with the keys, feeds the bus" {
  tab = open_tab("/")
  tab.focus(css(".routine.mei [aria-label='Move Fetch iron']"))
  for key in ["space", "down", "space"] { tab.press(key) }
  expect shown_cards(tab, :mei)[3..7] == ["Whisk", "Wash whisk", "Fetch iron", "Cook"]
  tab.click("Skip to the end")
  expect tab.is_visible("Everybody ate!")
}

// This is the first day as README.md tells it, step by step.
test "Monday's circle is broken by dragging Mei's Fetch iron below her Wash whisk" {
  tab = open_tab("/")
  tab.resize(1280, 900)
  tab.click("Open the diner")
  tab.click("Skip to the end")
  expect tab.texts(css(".result")) == ["6 of 40 omelets · 22.2 minutes · 27 cards"]
  expect tab.texts(css(".reason"))
    == ["A circle! Dot waits for Mei's whisk. Mei waits for Dot's iron pan."]

  tab.drag(
    css(".routine.mei .words", text: "Fetch iron"),
    css(".routine.mei .words", text: "Wash whisk"),
  )
  expect shown_code(tab) == "ekiwbosWI-ewkbWcosC-ekwbWiosI"
  tab.click("Skip to the end")
  expect tab.is_visible("Everybody ate!")
  expect tab.texts(css(".result")) == ["40 of 40 omelets · 111.2 minutes · 27 cards"]
  expect tab.texts(css(".standings b")) == ["met", "31.2 minutes over", "18 cards too many"]
}

test "a move that's called off changes nothing" {
  tab = open_tab("/")
  before = shown_cards(tab, :mei)
  tab.focus(css(".routine.mei [aria-label='Move Fetch iron']"))
  for key in ["space", "down", "escape"] { tab.press(key) }
  expect shown_cards(tab, :mei) == before and tab.is_disabled("Undo")
}

test "a card that's still lifted when the day changes doesn't disturb the new day's routines" {
  tab = open_tab("/")
  tab.focus(css(".routine.dot [aria-label='Move Fetch eggs']"))
  for key in ["space", "down"] { tab.press(key) }
  look_at(tab, :thursday)
  expect shown_cards(tab, :dot) == ["Fetch iron", "Cook", "Serve", "Wash iron"]
}

test "each Fetch and Wash card has a picture of its own utensil" {
  tab = open_tab("/")
  for name in ["whisk", "iron", "copper"] {
    for verb in ["Fetch", "Wash"] {
      expect tab.count(css("[aria-label='Add {verb} {name}'] .glyph-{name}")) == 1
    }
  }

  for card in ["Fetch any pan", "Wash pan"] {
    expect tab.count(css("[aria-label='Add {card}'] :is(.glyph-iron, .glyph-copper)")) == 2
  }
}

test "Go home is in the tray on every day, with a picture that no other card has" {
  tab = open_tab("/")
  for day in Day.all {
    look_at(tab, day)
    tab.click("Add Go home")
    expect shown_cards(tab, :dot).last() == "Go home"
  }

  expect tab.count(css("[aria-label='Add Go home'] .glyph-home")) == 1
  expect tab.count(css(".tray .glyph-home")) == 1
}
