import test_tabs { BrowserTab, css, open_tab }
import ../helpers { ending_of, look_at }
import ../rules/crew { Cook, Thing }
import ../rules/days { Day }
import ../rules/food { Pan }
import ../rules/kitchen { Kitchen }
import ../rules/service { run }

with test_tabs

test "the picture shows what's left in the fridge, and what's on its hook" {
  tab = open_tab("/")
  expect tab.count(css(".station-fridge ellipse")) == 96 and tab.count(css(".hanging")) == 3

  // Each cook walks for a tick, and takes two more to fetch two eggs.
  for _ in 0..3 { tab.click("Step forward") }
  expect tab.count(css(".station-fridge ellipse")) == 90 and tab.is_visible("90 eggs")
  tab.click("Step back")
  expect tab.is_visible("96 eggs")

  tab.click("Skip to the end")
  expect tab.texts(css(".tally")) == ["6"]
  expect tab.count(css(".station-rack .hanging")) == 1
    and tab.count(css(".station-hook .hanging")) == 0
}

test "each cook is drawn where they stand, with what they hold" {
  tab = open_tab("/")

  // They all reach the aisle with their eggs after five ticks, and Dot goes first.
  for _ in 0..6 { tab.click("Step forward") }
  expect tab.attribute(css(".cook.dot"), "transform") == "translate(430.0 364.0)"
  expect tab.attribute(css(".cook.gus"), "transform") == "translate(304.0 411.0)"
  expect tab.count(css(".bubble.waiting")) == 2

  tab.click("Skip to the end")
  expect tab.count(css(".dot .held-iron")) == 1 and tab.count(css(".held-iron")) == 1
  expect tab.count(css(".mei .held-whisk")) == 1 and tab.count(css(".held-whisk")) == 1
  expect tab.count(css(".bubble.waiting")) == 3
}

// Every place in the picture where the utensil is drawn. Thought bubbles don't count.
fn places_of(tab: BrowserTab, thing: Thing) -> List<Text> {
  places: List<Text> = ["hanging", "station-stove", "cook.dot", "cook.gus", "cook.mei"]
  places.flat_map(
    place => List.filled(tab.count(css(".scene .{place} .glyph-{thing.name}")), place)
  )
}

fn rightful_place(kitchen: Kitchen, thing: Thing) -> Text {
  holder = kitchen.custody.holder(thing) else return "hanging"
  is_on_stove =
    Pan.all.any(pan => pan.thing == thing and kitchen.food.pan(pan) is :cooking(_) | :ruined)
  if is_on_stove { "station-stove" } else { "cook.{holder.name}" }
}

fn expect_picture_of(tab: BrowserTab, frame: Frame) {
  (kitchen, food) = (frame.kitchen, frame.kitchen.food)
  for thing in [Thing.iron, Thing.copper, Thing.whisk] {
    expect places_of(tab, thing) == [rightful_place(kitchen, thing)]
  }

  for pan in Pan.all {
    expect (tab.count(css(".held-{pan.name} .crumbs")) == 1) == (food.pan(pan) == :dirty)
  }

  expect (tab.count(css(".held-whisk .crumbs")) == 1) == food.is_whisk_dirty
  for cook in Cook.all {
    expect tab.count(css(".cook.{cook.name} .glyph-egg")) == food.carried_by(cook)
  }

  expect tab.count(css(".splat")) == food.lost_to(:dropped) + food.lost_to(:spilled)
  for thing in Thing.all {
    expect tab.count(css(".bubble.waiting .glyph-{thing.name}")) == frame.activities.count(
      activity => activity is :wait(holdup) and holdup.holdings().any(it => it.0 == thing)
    )
  }
}

test "each utensil is drawn just once, where it is, and each cook with their own eggs" {
  set_time_limit(120s)
  day = Day.all[each(0..Day.all.size)]
  service = run(day.setup(), day.managers_plan())
  tab = open_tab("/?day={day.name}&plan={day.managers_plan().code()}")
  for tick in 0..min(120, service.frames.size) by 7 {
    tab.type("Time", "{tick}")
    expect_picture_of(tab, service.frames[tick])
  }
}

test "the hook and the sink are drawn in the aisle on the days that they're there" {
  tab = open_tab("/?day=wednesday&plan=w--")
  tab.type("Time", "3")
  expect tab.attribute(css(".station-hook"), "transform") == "translate(550 250)"
  expect tab.attribute(css(".cook.dot"), "transform") == "translate(550.0 364.0)"
  tab.visit("/?day=friday&plan=W--")
  expect tab.attribute(css(".station-sink"), "transform") == "translate(430 250)"
}

test "a window of the bus lights up for each omelet, and the clock's hands tell the time" {
  tab = open_tab("/")
  expect tab.count(css(".window")) == 40 and tab.count(css(".window.fed")) == 0

  // It's 9:40, and the hands are turned back from noon.
  expect tab.attribute(css(".hour-hand"), "transform") == "rotate(-70)"
  expect tab.attribute(css(".minute-hand"), "transform") == "rotate(-840)"
  tab.click("Skip to the end")
  expect tab.count(css(".window.fed")) == 6
}

// Dot beats four eggs, cracks two more, and pours an omelet during tick 39.
test "the bowl, the jug and the stove's gauge show what's in them" {
  tab = open_tab("/?day=monday&plan=eewikkbekos--")
  tab.type("Time", "47")
  expect tab.texts(css(".station-counter text")) == ["bowl 2/6", "jug 2"]

  // The gauge is 46 wide for iron's 36 ticks. Eight have passed, and the green begins at 16.
  expect tab.attribute(css(".needle"), "d") == "M 10 -2 v 12"
  expect tab.attribute(css(".good"), "x") == "20"
}

// Dot pours during tick 21. The gauge is 46 wide for copper's 18 ticks, and the green begins at 10.
test "the copper pan's gauge goes by its own heat" {
  tab = open_tab("/?day=monday&plan=ewckbos--")
  tab.type("Time", "30")
  expect tab.attribute(css(".burner-copper .needle"), "d") == "M 23 -2 v 12"
  expect tab.attribute(css(".burner-copper .good"), "x") == "25"
}

// Dot pours during tick 21, and each further Whisk card keeps her from the stove for a tick longer.
// On Thursday, copper sets in four ticks and burns in six.
test "an omelet is good if the stove calls it ready as its cook turns it out, and not otherwise" {
  (code, tick, caption, omelets) = each(
    ("ewckbos--", 25, "ready", "1"),
    ("ewckbobbs--", 26, "ready", "1"),
    ("ewckbobbbs--", 27, "ruined", "0"),
  )
  tab = open_tab("/?day=thursday&plan={code}")
  tab.type("Time", "{tick}")
  expect tab.texts(css(".dot .doing")) == ["turns out the pan"]
  expect tab.texts(css(".burner-copper text")) == [caption]
  tab.click("Step forward")
  expect tab.texts(css(".tally")) == [omelets]
  expect tab.count(css(".of-copper .bar.{caption}")) == 1
}

test "at the weekend each carton, bowl and jug has its cook's name, and shows what's in it" {
  tab = ending_of(:saturday, "eioksI-cosC-ewkbW")
  for (cook, carton, bowl, jug) in [
    (Cook.dot, 0, 6, 0),
    (Cook.gus, 32, 0, 0),
    (Cook.mei, 0, 0, 32),
  ] {
    expect tab.texts(css(".carton.{cook.name} text")) == ["{cook.label}", "{carton}"]
    expect tab.count(css(".carton.{cook.name} ellipse")) == carton
    expect tab.texts(css(".shelf.{cook.name} text")) == ["{cook.label}", "{bowl}/6", "{jug}"]
    expect tab.count(css(".shelf.{cook.name} circle")) == bowl
    expect (tab.attribute(css(".shelf.{cook.name} .beaten"), "height") == "0") == (jug == 0)
  }

  look_at(tab, :monday)
  expect tab.count(css(".carton, .shelf")) == 0
}

test "on a phone the counts are under the picture, at a size that can be read" {
  set_time_limit(120s)
  tab = open_tab("/?day=monday&plan=eewikkbekos--")
  tab.type("Time", "47")
  tab.resize(1280, 800)
  expect not tab.is_visible(css(".counts")) and tab.is_visible(css(".station-fridge .count"))
  tab.resize(390, 800)
  expect tab.texts(css(".counts span")) == ["90 eggs", "bowl 2/6", "jug 2"]
  expect not tab.is_visible(css(".station-fridge .count"))

  tab.visit("/?day=saturday&plan=eioksI-cosC-ewkbW")
  tab.click("Skip to the end")
  expect tab.texts(css(".counts p > *")).chunks(4).map(row => row.join(" "))
    == ["Dot 0 eggs bowl 6/6 jug 0", "Gus 32 eggs bowl 0/6 jug 0", "Mei 0 eggs bowl 0/6 jug 32"]
  (picture, counts) = (tab.bounding_box(css(".scene")), tab.bounding_box(css(".counts")))
  expect (counts.y - (picture.y + picture.height)).abs() < 1.0

  // Each is as tall as a line of the page's own small print.
  small_print = tab.bounding_boxes(css(".standings b"))[0].height
  expect tab.bounding_boxes(css(".counts b, .tally")).all(box => box.height >= small_print)
}

test "a cook who has gone home leaves the picture, and comes back when the clock is turned back" {
  tab = open_tab("/?day=sunday&plan=heecwkkbosCWiosI-ecwkbosCW-heecwkkbosCWiosI")
  moments: List<(Int, List<Text>)> = [
    (900, ["Gus"]),
    (850, ["Gus", "Mei"]),
    (801, ["Gus", "Mei"]),
    (800, ["Dot", "Gus", "Mei"]),
  ]
  for (tick, present) in moments {
    tab.type("Time", "{tick}")
    expect tab.texts(css(".cook .name")) == present
    for cook in Cook.all {
      is_home = not present.has(cook.label)
      expect (tab.texts(css(".{cook.name} .doing")) == ["has gone home"]) == is_home
      expect tab.count(css(".{cook.name} .current")) == if is_home { 0 } else { 1 }
    }
  }

  expect tab.texts(css(".dot .doing")) == ["looks in the fridge"]
  expect tab.count(css(".bubble .glyph-home")) == 1
}

test "a cook who has gone home stays there after a win, and leaves no bubble behind" {
  tab = ending_of(:friday, "hek-cosC-wbW")
  expect tab.texts(css(".result")) == ["40 of 40 omelets · 101.1 minutes · 10 cards"]
  expect tab.texts(css(".doing")) == ["has gone home", "takes a bow", "takes a bow"]
  expect tab.texts(css(".cook .name")) == ["Gus", "Mei"] and tab.count(css(".bubble")) == 2
}

test "a cook who can't leave with a pan says why" {
  tab = open_tab("/?day=saturday&plan=iehIh--")
  tab.type("Time", "231")
  expect tab.texts(css(".dot .doing")) == ["shrugs: still has to wash up"]
  expect places_of(tab, :iron) == ["cook.dot"]
}
