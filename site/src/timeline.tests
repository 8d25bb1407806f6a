import test_tabs { css, open_tab }

with test_tabs

// On Monday, all three fetch eggs and reach the mouth of the aisle at tick 5. Dot takes it for
// three ticks. Gus stops for a tick to take the whisk, so Mei has waited longer, and goes ahead of
// him.
test "the timeline shows who waited for what, and for how long" {
  tab = open_tab("/")
  expect tab.count(css(".bar")) == 0
  for _ in 0..11 { tab.click("Step forward") }
  expect tab.count(css(".lane.dot .wait")) == 1 and tab.count(css(".lane.gus .wait")) == 2
  expect tab.is_visible("Gus waits for the aisle, which Dot has (0.2 min)")
  expect tab.is_visible("Gus waits for the aisle, which Mei has (0.3 min)")
  expect tab.is_visible("Gus has the whisk (0.6 min)")
  expect tab.attribute(css(".lane.mei .wait"), "style") == "--from: 5; --to: 8;"
  expect tab.attribute(css(".of-aisle .mei .bar"), "style") == "--from: 8; --to: 11;"
}

test "a click on a bar goes back to that moment, and what came after stays on the timeline" {
  tab = open_tab("/")
  for _ in 0..11 { tab.click("Step forward") }
  tab.click(css(".lane.mei .wait"))
  expect tab.texts(css(".doing"))
    == ["walks to the counter", "takes the whisk", "waits for the aisle, which Dot has"]
  expect tab.count(css(".lane.gus .wait")) == 2

  tab.click("Add Serve")
  expect tab.count(css(".bar")) == 0
}

test "the slider moves the clock, and uncovers the morning as far as it has gone" {
  tab = open_tab("/")
  tab.type("Time", "105")
  expect tab.texts(css("time")) == ["9:50"]
  tab.type("Time", "20")
  expect tab.texts(css("time")) == ["9:42"] and tab.attribute(css(".unseen"), "x") == "105"
  waits = tab.attribute(css(".overview .mei .waits"), "d") else ""
  expect waits.starts_with("M 5 20 H 8 M")
}

test "two like cards in a row get a bar each" {
  tab = open_tab("/?day=monday&plan=eek--")
  tab.type("Time", "5")
  expect tab.count("Dot takes two eggs (0.2 min)") == 2
}

// Dot pours at tick 22, and then waits forever for the copper pan. Iron sets in 16 and burns in 36.
test "an unattended omelet sets and then burns, on the stove and on the timeline" {
  tab = open_tab("/?day=monday&plan=ewikboc-c-")
  for (tick, state) in [
    (37, "runny"), (38, "ready"), (57, "ready"), (58, "ruined"), (65, "ruined"),
  ] {
    tab.type("Time", "{tick}")
    expect tab.texts(css(".burner-iron text")) == [state]
  }

  expect tab.texts(css(".of-iron .bar")) == ["Dot", "runny", "ready", "ruined"]
  expect tab.attribute(css(".of-iron .ready"), "style") == "--from: 38; --to: 58;"
  expect tab.texts(css(".eggs li")) == ["2 eggs burnt"]
  expect tab.texts(css(".lane.dot .wait")) == ["Gus's copper pan"]
  expect tab.attribute(css(".ruler span", text: "9:43"), "style") == "--from: 30;"
}
