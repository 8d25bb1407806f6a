import test_tabs { css, open_tab, wait }
import ./helpers { ending_of }

with test_tabs

test "service runs by itself, and stops while it's paused" {
  tab = open_tab("/")
  tab.set_frame_rate(10)
  expect tab.texts(css("time")) == ["9:40"]
  tab.click("Open the diner")
  wait(3s)
  tab.click("Pause")
  expect tab.texts(css("time")) == ["9:43"]
  wait(3s)
  expect tab.texts(css("time")) == ["9:43"]

  tab.click("20×")
  tab.click("Carry on")
  wait(3s)
  expect tab.texts(css("time")) == ["10:02"] and tab.is_disabled("Step forward")
  tab.click("Watch again")
  expect tab.texts(css("time")) == ["9:40"] and tab.is_visible("Pause")
}

test "service doesn't leap ahead while the tab is hidden" {
  tab = open_tab("/")
  tab.set_frame_rate(10)
  tab.click("Open the diner")
  wait(1s)
  tab.hide()
  wait(1m)
  tab.show()
  wait(1s)
  expect tab.texts(css("time")) == ["9:42"]
}

test "the picture shows what's left in the fridge, and what's on its hook" {
  tab = open_tab("/")
  expect tab.count(css(".station-fridge ellipse")) == 96 and tab.count(css(".hanging")) == 3

  // Each cook walks for a tick, and takes two more to fetch two eggs.
  for _ in 0..3 { tab.click("Step forward") }
  expect tab.count(css(".station-fridge ellipse")) == 90 and tab.is_visible("90 eggs")
  tab.click("Step back")
  expect tab.is_visible("96 eggs")

  tab.click("Skip to the end")
  expect tab.texts(css(".tally")) == ["6"]
  expect tab.count(css(".station-rack .hanging")) == 1
    and tab.count(css(".station-hook .hanging")) == 0
}

test "each cook is drawn where they stand, with what they hold" {
  tab = open_tab("/")

  // They all reach the aisle with their eggs after five ticks, and Dot goes first.
  for _ in 0..6 { tab.click("Step forward") }
  expect tab.attribute(css(".cook.dot"), "transform") == "translate(430.0 364.0)"
  expect tab.attribute(css(".cook.gus"), "transform") == "translate(304.0 411.0)"
  expect tab.count(css(".bubble.waiting")) == 2

  tab.click("Skip to the end")
  expect tab.count(css(".dot .held-iron")) == 1 and tab.count(css(".held-iron")) == 1
  expect tab.count(css(".mei .held-whisk")) == 1 and tab.count(css(".held-whisk")) == 1
  expect tab.count(css(".bubble.waiting")) == 3
}

test "a window of the bus lights up for each omelet, and the clock's hands tell the time" {
  tab = open_tab("/")
  expect tab.count(css(".window")) == 40 and tab.count(css(".window.fed")) == 0

  // It's 9:40, and the hands are turned back from noon.
  expect tab.attribute(css(".hour-hand"), "transform") == "rotate(-70)"
  expect tab.attribute(css(".minute-hand"), "transform") == "rotate(-840)"
  tab.click("Skip to the end")
  expect tab.count(css(".window.fed")) == 6
}

test "the help gives each card's time, and names the cook who is quicker at it" {
  tab = open_tab("/")
  tab.click("How to play")
  expect tab.texts(css(".cards small"))[3..] == [
    "0.1 min",
    "0.1 min",
    "0.4 min, or 0.2 for Dot",
    "0.8 min, or 0.4 for Mei",
    "0.1 min",
    "0.1 min",
    "0.4 min, or 0.2 for Gus",
    "0.4 min, or 0.2 for Gus",
    "0.4 min, or 0.2 for Gus",
    "0.4 min, or 0.2 for Gus",
    "0.1 min",
  ]
  tab.click("Got it")
  expect tab.count(css(".cards")) == 0
}

test "the help says which of two omelets Serve takes" {
  tab = open_tab("/")
  tab.click("How to play")
  expect tab.texts(css(".cards dd"))[8]
    .contains("If two are ready, take the one that will burn first, or on a tie the iron pan's.")
}

test "the help explains the weekend, and the two cards for whichever pan" {
  tab = open_tab("/")
  tab.click("How to play")
  expect tab.has_text(css(".help ul:first-of-type"), "with their own carton, bowl and jug")
  (cards, guide) = (tab.texts(css(".cards dt")), tab.texts(css(".cards dd")))
  expect cards[4] == "Fetch any pan" and guide[4].starts_with("Wait in both pans' lines")
  expect cards[12] == "Wash pan" and guide[12].contains("If you hold both, it's the iron one.")
}

test "the help explains Go home" {
  tab = open_tab("/")
  tab.click("How to play")
  expect tab.has_text(
    css(".help ul:first-of-type"),
    "Service ends once everyone with cards has gone",
  )
  guide = tab.texts(css(".cards dd"))[13]
  expect tab.texts(css(".cards dt"))[13] == "Go home"
  expect guide.contains("Once it has none, go home") and guide.contains("a pan or the whisk does")
}

test "the keys do what the help says" {
  tab = open_tab("/")
  for (key, minutes) in [
    ("k", "0.1"), ("e", "22.2"), ("k", "22.2"), ("j", "22.1"), ("s", "0.0"), ("j", "0.0"),
  ] {
    tab.press(key)
    expect tab.texts(css(".figure-hurry b")) == [minutes]
  }

  tab.press("p")
  expect tab.is_visible("Pause")
  tab.click("Add Serve")
  tab.press("ctrl+z")
  expect tab.texts(css(".figure-economize b")) == ["27"]
  tab.press("ctrl+shift+z")
  expect tab.texts(css(".figure-economize b")) == ["28"]
}

test "the page fits a phone, a tablet and a small laptop" {
  set_time_limit(120s)
  tab = open_tab("/")
  tab.click("Skip to the end")
  for width in [360, 768, 1130] {
    tab.resize(width, 800)
    expect not tab.overflows_horizontally(css("html"))
  }
}

test "all seven days, and all of a weekend's page, fit the narrowest phone" {
  set_time_limit(120s)
  tab = ending_of(:saturday, "ewkpbosWP-epwkbosWP-epwkbosWP")
  tab.resize(320, 800)
  for part in ["html", ".days", ".counts", ".tray", ".by-cook > div", ".delays > div"] {
    expect not tab.overflows_horizontally(css(part))
  }

  (days, stars) =
    (tab.bounding_boxes(css(".days [role=tab]")), tab.bounding_boxes(css(".days .stars")))
  expect days.size == 7 and days.all(day => day.x >= 0.0 and day.x + day.width <= 320.0)
  expect tab.bounding_box(css(".dot .doing span")).height
    <= tab.bounding_box(css(".dot .doing")).height
  for at, day in days { expect day.y == days[0].y and stars[at].width < day.width }
}

test "the cards' text in How to play fits the narrowest phone" {
  tab = open_tab("/")
  tab.resize(320, 568)
  tab.click("How to play")
  expect not tab.overflows_horizontally(css(".cards"))
}

test "nothing that opens over the page runs off a phone's screen, or past its own margin" {
  set_time_limit(120s)
  tab = open_tab("/?day=monday&plan=e--")
  (opener, panel) = each(("How to play", ".help"), ("Hint", ".floating-panel"), ("", ".confirm"))
  if opener.is_empty() { tab.visit("/?day=monday&plan=h--") } else { tab.click(opener) }
  for width in [320, 340, 360, 390, 640] {
    tab.resize(width, 568)
    box = tab.bounding_box(css(panel))
    expect 0.0 <= box.x and box.x + box.width <= F64(width)
    expect not tab.overflows_horizontally(css("{panel}, {panel} :not(.sr-only)"))
  }
}

test "nothing that a restless player does breaks the page" {
  set_time_limit(120s)
  tab = open_tab("/")
  tab.set_frame_rate(4)
  tab.run_random_steps(80)
}

// Dot beats four eggs, cracks two more, and pours an omelet during tick 39.
test "the bowl, the jug and the stove's gauge show what's in them" {
  tab = open_tab("/?day=monday&plan=eewikkbekos--")
  tab.type("Time", "47")
  expect tab.texts(css(".station-counter text")) == ["bowl 2/6", "jug 2"]

  // The gauge is 46 wide for iron's 36 ticks. Eight have passed, and the green begins at 16.
  expect tab.attribute(css(".needle"), "d") == "M 10 -2 v 12"
  expect tab.attribute(css(".good"), "x") == "20"
}
