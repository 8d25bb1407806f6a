import test_tabs { css, open_tab }
import ./helpers { ending_of, look_at, managers_ending, table_rows }
import ./rules/circle { Holdup }
import ./rules/crew { Cook }
import ./rules/days { Day }
import ./rules/service { run }

with test_tabs

// Six omelets go out, and each cook has fetched two eggs for their next.
test "every egg is accounted for, before and after a service" {
  tab = open_tab("/")
  expect tab.texts(css(".eggs dt")) == ["Unused", "In progress", "Served", "Spoiled"]
  expect tab.texts(css(".eggs dd")) == ["96", "0", "0", "0"]
  tab.click("Skip to the end")
  expect tab.texts(css(".eggs dd")) == ["78", "6", "12", "0"]
  for at, count in [78, 6, 12, 0] {
    expect tab.attribute(css(".shares .share-{at}"), "style") == "flex-grow: {count};"
  }
}

test "a cook who only fetches eggs holds four, and drops the rest" {
  tab = open_tab("/")
  for cook in Cook.all { tab.click("Clear {cook.label}'s routine") }
  tab.click("Add Fetch eggs")
  tab.click("Skip to the end")
  expect tab.texts(css(".eggs dd")) == ["0", "4", "0", "92"]
  expect tab.texts(css(".eggs li")) == ["92 eggs dropped from full hands"]
  expect tab.count(css(".splat")) == 92
}

// Of the eight eggs in each of Dot's twelve rounds, she drops four and taints two. Gus never washes
// his pan, so he serves one omelet and the rest stick.
test "each way that eggs were spoiled is listed, and the verdict names the worst" {
  tab = ending_of(:monday, "eeeewkbkbW-ios-")
  expect tab.texts(css(".eggs h2")) == ["All 96 eggs"]
  expect tab.texts(css(".eggs li")) == [
    "48 eggs dropped from full hands",
    "24 eggs beaten with a dirty whisk",
    "22 eggs stuck to a dirty pan",
  ]
  expect tab.texts(css(".reason"))[0] == "The biggest loss: 48 eggs dropped from full hands."
}

test "at the weekend the eggs are counted for each cook, as well as in all" {
  tab = open_tab("/?day=saturday&plan=eioksI-cosC-ewkbW")
  expect tab.texts(css(".eggs h2")) == ["All 96 eggs"]
  expect tab.texts(css(".eggs thead th")) == ["Cook", "Unused", "In progress", "Served", "Spoiled"]
  tab.click("Skip to the end")
  expect table_rows(tab, ".eggs") == ["Dot 0 6 0 26", "Gus 32 0 0 0", "Mei 0 32 0 0"]
  expect tab.texts(css(".eggs dd")) == ["32", "38", "0", "26"]

  tab.visit("/?day=saturday&plan=ewkpbosWP-epwkbosWP-eposP")
  tab.click("Use them")
  tab.click("Skip to the end")
  expect table_rows(tab, ".eggs") == ["Dot 12 2 18 0", "Gus 12 2 18 0", "Mei 0 4 0 28"]

  look_at(tab, :sunday)
  expect tab.texts(css(".eggs h2")) == ["All 84 eggs"]
    and table_rows(tab, ".eggs")[2] == "Mei 28 0 0 0"
  look_at(tab, :monday)
  expect table_rows(tab, ".eggs").is_empty()
}

test "the waits are added up as far as the clock has got" {
  tab = open_tab("/")
  expect tab.is_visible("Nobody has waited yet.")
  tab.click("Skip to the end")
  tab.type("Time", "9")
  expect table_rows(tab, ".delays")
    == ["Mei aisle Dot 1 0.3", "Gus aisle Dot 1 0.2", "Gus aisle Mei 1 0.1"]
}

// This counts ticks in the frames themselves, and uses no spans.
test "on every day, the table of waits has each tick that a cook spent waiting" {
  day = Day.all[each(0..Day.all.size)]
  service = run(day.setup(), day.managers_plan())
  var totals = Map<Holdup, (Int, Int)>()
  for tick, frame in service.frames[..service.score.ticks] {
    for cook in Cook.all {
      :wait(holdup) = frame.activity(cook) else continue
      edit total = totals.get_or_insert(holdup, (0, 0))
      if tick == 0 or service.frames[tick - 1].activity(cook) != :wait(holdup) { total.0 += 1 }
      total.1 += 1
    }
  }

  rows = totals.map((holdup, (times, ticks)) => {
    awaited = match holdup.obstacle {
      :held(thing, holder) => "{thing.label} {holder.label}"
      :both_pans(iron, copper) => "any pan {iron.label} (iron), {copper.label} (copper)"
    }

    "{holdup.cook.label} {awaited} {times} {ticks / 10}.{ticks % 10}"
  })

  tab = managers_ending(day)
  expect table_rows(tab, ".delays").sorted() == rows.sorted()
}

// These routines were found by a search, and have 34 of the 36 waits that there can be.
test "the table leaves out no wait, however many kinds there are, and can still be sorted" {
  tab = ending_of(:monday, "cwCWpwPWcwCWioIe-kciCIpwPWpoPopPk-kcoCpoPciCIpwPWe")
  expect tab.count(css(".delays tbody tr")) == 34
  tab.click(css(".delays th button", text: "Cook"))
  cooks = tab.texts(css(".delays tbody tr > :first-child"))
  expect cooks.size == 34 and cooks == cooks.sorted()
}
