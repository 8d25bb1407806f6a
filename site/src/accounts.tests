import test_tabs { css, open_tab }
import ./rules/crew { Cook }

with test_tabs

// Six omelets go out, and each cook has fetched two eggs for their next.
test "every egg is accounted for, before and after a service" {
  tab = open_tab("/")
  expect tab.texts(css(".eggs dt")) == ["Unused", "In progress", "Served", "Spoiled"]
  expect tab.texts(css(".eggs dd")) == ["96", "0", "0", "0"]
  tab.click("Skip to the end")
  expect tab.texts(css(".eggs dd")) == ["78", "6", "12", "0"]
}

test "a cook who only fetches eggs holds four, and drops the rest" {
  tab = open_tab("/")
  for cook in Cook.all { tab.click("Clear {cook.label}'s routine") }
  tab.click("Add Fetch eggs")
  tab.click("Skip to the end")
  expect tab.texts(css(".eggs dd")) == ["0", "4", "0", "92"]
  expect tab.texts(css(".eggs li")) == ["92 eggs dropped from full hands"]
  expect tab.count(css(".splat")) == 92
}

test "the waits are added up as far as the clock has got" {
  tab = open_tab("/")
  expect tab.is_visible("Nobody has waited yet.")
  tab.click("Skip to the end")
  tab.type("Time", "9")
  expect tab.texts(css(".delays tbody tr > *")).chunks(5).map(row => row.join(" "))
    == ["Mei aisle Dot 1 0.3", "Gus aisle Dot 1 0.2", "Gus aisle Mei 1 0.1"]
}
