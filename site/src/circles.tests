// What the page says and draws of a circle, as it closes and on the ending's card.
import math { tau }
import test_tabs { BrowserTab, css, open_tab }
import ./helpers { ending_of, managers_ending, table_rows }
import ./rules/crew { Cook, Thing }
import ./rules/days { Day }

with test_tabs

// The faces, things and arrows on the ring, read clockwise from Dot's or else Gus's face.
fn around_the_ring(tab: BrowserTab) -> List<Text> {
  var found = List<(F64, Text)>()
  for at in 1..=tab.count(css(".verdict > svg > g")) {
    place = ".verdict > svg > g:nth-of-type({at})"
    if tab.count(css("{place}.chord")) > 0 { continue }
    angle = clockwise_angle(tab.attribute(css(place), "transform") else panic("it has a place"))
    for cook in Cook.all {
      if tab.count(css("{place} .face-{cook.name}")) > 0 { found.push((angle, cook.label)) }
    }

    for thing in Thing.all {
      if tab.count(css("{place} .glyph-{thing.name}")) > 0 { found.push((angle, thing.label)) }
    }
  }

  // An arrow is drawn at the top, pointing clockwise, and then turned into place.
  for at in 1..=tab.count(css("svg > .arrow")) {
    turn = turn_of(tab, "svg > .arrow:nth-of-type({at})")
    found.push(((turn - turn.round()) * tau, "→"))
  }

  names = found.sorted_by(it => it.0).map(it => it.1)
  first = names.find("Dot") else names.find("Gus") else panic("one of them is in every circle")
  names[first..] + names[..first]
}

// A chord is drawn from a sixth of a turn after the top to a sixth before it, and then turned.
fn across_the_ring(tab: BrowserTab) -> List<Text> {
  var found = List<Text>()
  for at in 1..=tab.count(css(".verdict > svg > g")) {
    place = ".chord:nth-of-type({at})"
    for thing in Thing.all {
      if tab.count(css("{place} .glyph-{thing.name}")) == 0 { continue }
      turn = turn_of(tab, place)
      found.push(
        "{face_at(tab, turn + 1.0 / 6.0)} {thing.label} → {face_at(tab, turn - 1.0 / 6.0)}"
      )
    }
  }

  found
}

fn turn_of(tab: BrowserTab, place: Str) -> F64 {
  transform = tab.attribute(css(place), "transform") else ""
  degrees = transform.replace("rotate(", "").cut(')').0.to_float() else panic("it's turned")
  degrees / 360.0
}

fn face_at(tab: BrowserTab, turn: F64) -> Str {
  cook = Cook.all.first_where(it => {
    transform = tab.attribute(css(".verdict > svg > g:has(.face-{it.name})"), "transform") else ""
    (clockwise_angle(transform) - turn * tau).cos() > 0.99
  })

  cook?.label else "nobody"
}

fn clockwise_angle(transform: Str) -> F64 {
  numbers = transform.replace("translate(", "").replace(")", "").split(' ').list()
  [x, y] = numbers.filter_map(number => number.to_float()) else panic("it has two numbers")
  x.atan2(-y)
}

const mondays_circle = "A circle! Dot waits for Mei's whisk. Mei waits for Dot's iron pan."

test "the circle is named at the end, without Gus, who is only stuck behind it" {
  tab = managers_ending(:monday)
  expect tab.is_visible("They could stand there forever")
  expect tab.texts(css(".result")) == ["6 of 40 omelets · 22.2 minutes · 27 cards"]
  expect tab.texts(css(".reason")) == [mondays_circle] and tab.count(css(".wanted")) == 2

  tab.click("Look around")
  expect tab.count(css(".verdict")) == 0 and tab.texts(css(".alarm")) == [mondays_circle]
  expect tab.texts(css(".figure-hurry b")) == ["22.2"]
  tab.click("Step back")
  tab.click("Step forward")
  expect tab.count(css(".verdict")) == 1
}

test "the circle is named on the tick that it closes, while Gus is still cooking" {
  tab = open_tab("/")
  tab.type("Time", "180")
  expect tab.count(css(".alarm")) == 0
  tab.click("Step forward")
  expect tab.texts(css(".alarm")) == [mondays_circle]
  expect tab.texts(css(".gus .doing")) == ["watches the omelet set"]
}

test "a circle of three is named in full, and drawn in the order of its waiting" {
  circle = "A circle! Dot waits for Gus's whisk. Gus waits for Mei's iron pan. "
    + "Mei waits for Dot's copper pan."
  tab = managers_ending(:tuesday)
  expect tab.texts(css(".reason")) == [circle]
  expect around_the_ring(tab)
    == ["Dot", "whisk", "→", "Gus", "iron pan", "→", "Mei", "copper pan", "→"]
  tab.click("Look around")
  expect tab.texts(css(".alarm")) == [circle]
}

test "a circle with a wait for any pan tells and draws both pans, each with its holder" {
  tab = ending_of(:monday, "wep-iew-cei")
  expect tab.texts(css(".reason")) == [
    "A circle! Dot waits for Gus's iron pan or Mei's copper pan. Mei waits for Gus's iron pan. "
      + "Gus waits for Dot's whisk.",
  ]
  expect around_the_ring(tab)
    == ["Dot", "copper pan", "→", "Mei", "iron pan", "→", "Gus", "whisk", "→"]
  expect across_the_ring(tab) == ["Dot iron pan → Gus"]
}

test "Saturday's circle is named as it closes, and all four of its waits are drawn" {
  circle = "A circle! Dot waits for Gus's iron pan or Mei's copper pan. Gus waits for Dot's whisk. "
    + "Mei waits for Dot's whisk."
  tab = managers_ending(:saturday)
  expect tab.texts(css(".result")) == ["0 of 40 omelets · 3.4 minutes · 27 cards"]
  expect tab.texts(css(".reason")) == [circle]
  expect around_the_ring(tab) == ["Dot", "iron pan", "→", "Gus", "Mei", "whisk", "→"]
  expect across_the_ring(tab) == ["Dot copper pan → Mei", "Gus whisk → Dot"]
  expect table_rows(tab, ".delays")
    == ["Gus whisk Dot 1 2.8", "Mei whisk Dot 1 2.8", "Dot any pan Gus (iron), Mei (copper) 1 2.0"]
  tab.type("Time", "13")
  expect tab.count(css(".alarm")) == 0
  tab.click("Step forward")
  expect tab.texts(css(".alarm")) == [circle]
}

test "a cook who holds both pans is the only one in a circle with whoever waits for any" {
  tab = ending_of(:monday, "wep-icw-")
  expect tab.texts(css(".reason"))
    == ["A circle! Dot waits for Gus's iron pan or Gus's copper pan. Gus waits for Dot's whisk."]
  expect around_the_ring(tab) == ["Dot", "iron pan", "copper pan", "→", "Gus", "whisk", "→"]
}

// Gus stands at the hook, in the aisle, and Dot can't get back past him to wash the whisk.
test "a circle through the aisle names the cook who is standing in it" {
  tab = managers_ending(each(Day.wednesday, Day.sunday))
  expect tab.texts(css(".reason"))
    == ["A circle! Dot waits for Gus to leave the aisle. Gus waits for Dot's whisk."]
  expect around_the_ring(tab) == ["Dot", "aisle", "→", "Gus", "whisk", "→"]
}

test "a circle that leaves Dot free to work is still named when noon comes" {
  tab = managers_ending(:friday)
  expect tab.texts(css(".verdict h2")) == ["It's noon, and the bus can't wait"]
  expect tab.texts(css(".reason"))
    == ["A circle! Gus waits for Mei's copper pan. Mei waits for Gus's iron pan."]
  expect around_the_ring(tab) == ["Gus", "copper pan", "→", "Mei", "iron pan", "→"]
}

test "a circle that's left behind by a cook who goes home is named at the end" {
  tab = ending_of(:saturday, "he-wi-iw")
  expect tab.texts(css(".verdict h2")) == ["They could stand there forever"]
  expect tab.texts(css(".result")) == ["0 of 40 omelets · 5.0 minutes · 6 cards"]
  expect tab.texts(css(".reason"))
    == ["A circle! Gus waits for Mei's iron pan. Mei waits for Gus's whisk."]
}
