import test_tabs { css, open_tab }

with test_tabs

const mondays_circle = "A circle! Dot waits for Mei's whisk. Mei waits for Dot's iron pan."

test "the circle is named at the end, without Gus, who is only stuck behind it" {
  tab = open_tab("/")
  tab.click("Skip to the end")
  expect tab.is_visible("They could stand there forever")
  expect tab.texts(css(".result")) == ["6 of 40 omelets · 22.2 minutes · 27 cards"]
  expect tab.texts(css(".reason")) == [mondays_circle] and tab.count(css(".wanted")) == 2

  tab.click("Look around")
  expect tab.count(css(".verdict")) == 0 and tab.texts(css(".alarm")) == [mondays_circle]
  expect tab.texts(css(".figure-hurry b")) == ["22.2"]
  tab.click("Step back")
  tab.click("Step forward")
  expect tab.count(css(".verdict")) == 1
}

test "the circle is named on the tick that it closes, while Gus is still cooking" {
  tab = open_tab("/")
  tab.type("Time", "180")
  expect tab.count(css(".alarm")) == 0
  tab.click("Step forward")
  expect tab.texts(css(".alarm")) == [mondays_circle]
  expect tab.texts(css(".gus .doing")) == ["watches the omelet set"]
}

// Dot's round takes 31 ticks, so she cracks 90 eggs by noon. Six of them stay in the bowl.
test "if the whisk is never fetched, the verdict says what was spilled and who shrugged" {
  tab = open_tab("/")
  tab.click("Clear Gus's routine")
  tab.click("Clear Mei's routine")
  tab.click("Remove Fetch whisk from Dot")
  tab.click("Skip to the end")
  expect tab.is_visible("It's noon, and the bus can't wait") and tab.texts(css("time")) == ["12:00"]
  expect tab.texts(css(".reason")) == [
    "The biggest loss: 84 eggs spilled from a full bowl.",
    "Dot shrugged at every Whisk card, at first with “no whisk in hand”.",
  ]
}

// They both reach the hook after one tick.
test "waiting all morning for a cook who never washes up isn't a circle" {
  tab = open_tab("/?day=monday&plan=w-w-")
  tab.click("Skip to the end")
  expect tab.texts(css(".reason")) == ["Gus spent 139.9 minutes waiting for Dot's whisk."]
}
