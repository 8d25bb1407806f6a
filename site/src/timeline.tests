import test_tabs { BrowserTab, css, open_tab, wait }
import ./helpers { ending_of }
import ./rules/crew { Cook }

with test_tabs

// On Monday, all three fetch eggs and reach the mouth of the aisle at tick 5. Dot takes it for
// three ticks. Gus stops for a tick to take the whisk, so Mei has waited longer, and goes ahead of
// him.
test "the timeline shows who waited for what, and for how long" {
  tab = open_tab("/")
  expect tab.count(css(".bar")) == 0
  for _ in 0..11 { tab.click("Step forward") }
  expect tab.count(css(".lane.dot .wait")) == 1 and tab.count(css(".lane.gus .wait")) == 2
  expect tab.is_visible("Gus waits for the aisle, which Dot has (0.2 min)")
  expect tab.is_visible("Gus waits for the aisle, which Mei has (0.3 min)")
  expect tab.is_visible("Gus has the whisk (0.6 min)")
  expect tab.attribute(css(".lane.mei .wait"), "style") == "--from: 5; --to: 8;"
  expect tab.attribute(css(".of-aisle .mei .bar"), "style") == "--from: 8; --to: 11;"
}

test "a click on a bar goes back to that moment, and what came after stays on the timeline" {
  tab = open_tab("/")
  for _ in 0..11 { tab.click("Step forward") }
  tab.click(css(".lane.mei .wait"))
  expect tab.texts(css(".doing"))
    == ["walks to the counter", "takes the whisk", "waits for the aisle, which Dot has"]
  expect tab.count(css(".lane.gus .wait")) == 2

  tab.click("Add Serve")
  expect tab.count(css(".bar")) == 0
}

test "the slider moves the clock, and uncovers the morning as far as it has gone" {
  tab = open_tab("/")
  tab.type("Time", "105")
  expect tab.texts(css("time")) == ["9:50"]
  tab.type("Time", "20")
  expect tab.texts(css("time")) == ["9:42"] and tab.attribute(css(".unseen"), "x") == "105"
  waits = tab.attribute(css(".overview .mei .waits"), "d") else ""
  expect waits.starts_with("M 5 20 H 8 M")
}

test "two like cards in a row get a bar each" {
  tab = open_tab("/?day=monday&plan=eek--")
  tab.type("Time", "5")
  expect tab.count("Dot takes two eggs (0.2 min)") == 2
}

// Dot pours during tick 21, and then waits forever for the copper pan. Iron sets in 16 ticks, and
// burns in 36.
test "an unattended omelet sets and then burns, on the stove and on the timeline" {
  tab = open_tab("/?day=monday&plan=ewikboc-c-")
  for (tick, state) in [
    (36, "runny"), (37, "ready"), (56, "ready"), (57, "ruined"), (65, "ruined"),
  ] {
    tab.type("Time", "{tick}")
    expect tab.texts(css(".burner-iron text")) == [state]
  }

  expect tab.texts(css(".of-iron .bar")) == ["Dot", "runny", "ready", "ruined"]
  expect tab.attribute(css(".of-iron .ready"), "style") == "--from: 37; --to: 57;"
  expect tab.texts(css(".eggs li")) == ["2 eggs burnt"]
  expect tab.texts(css(".lane.dot .wait")) == ["Gus's copper pan"]
  expect tab.attribute(css(".ruler span", text: "9:43"), "style") == "--from: 30;"
}

// Each bar's kind, ticks and story, as in "work 1-3 Dot takes two eggs (0.2 min)".
fn bars(tab: BrowserTab, lane: Str) -> List<Text> {
  var found = List<Text>()
  for at in 1..=tab.count(css("{lane} .bar")) {
    bar = css("{lane} > .bar:nth-of-type({at}), {lane} > div:nth-of-type({at}) > .bar")
    kind = (tab.attribute(bar, "class") else "").words().list()[2]
    ticks = (tab.attribute(bar, "style") else "").replace("--from: ", "").replace("; --to: ", "-")
    found.push("{kind} {ticks.replace(";", "")} {tab.name_of(bar)}")
  }

  found
}

// Worked out from the cards' times. Copper sets ten ticks after the pour begins, at tick 23.
test "one cook's round is told bar by bar, in their own lane and in the pan's" {
  tab = open_tab("/?day=monday&plan=-ewckbossCW-")
  tab.type("Time", "47")
  expect tab.texts(css(".names > div"))
    == ["Dot", "Gus", "Mei", "iron pan", "copper pan", "whisk", "aisle"]
  expect bars(tab, ".lane.of-cook:nth-of-type(2)") == ["idle 0-47 Dot stands by (4.7 min)"]
  expect bars(tab, ".lane.of-cook:nth-of-type(3)") == [
    "walk 0-1 Gus walks to the fridge (0.1 min)",
    "work 1-3 Gus takes two eggs (0.2 min)",
    "walk 3-5 Gus walks to the hook (0.2 min)",
    "work 5-6 Gus takes the whisk (0.1 min)",
    "work 6-7 Gus takes the copper pan (0.1 min)",
    "walk 7-10 Gus walks to the counter (0.3 min)",
    "work 10-14 Gus cracks two eggs (0.4 min)",
    "work 14-22 Gus whisks the bowl (0.8 min)",
    "walk 22-23 Gus walks to the stove (0.1 min)",
    "work 23-24 Gus pours an omelet (0.1 min)",
    "watch 24-33 Gus watches the omelet set (0.9 min)",
    "work 33-34 Gus turns out the pan (0.1 min)",
    "shrug 34-35 Gus shrugs: nothing to serve (0.1 min)",
    "walk 35-40 Gus walks to the sink (0.5 min)",
    "work 40-42 Gus washes the copper pan (0.2 min)",
    "work 42-44 Gus washes the whisk (0.2 min)",
    "walk 44-45 Gus walks to the fridge (0.1 min)",
    "work 45-47 Gus takes two eggs (0.2 min)",
  ]
  expect bars(tab, ".lane.of-thing:nth-of-type(6)") == [
    "nothing 6-24 Gus has the copper pan (1.8 min)",
    "runny 24-33 Gus has the copper pan, and its omelet is runny (0.9 min)",
    "ready 33-34 Gus has the copper pan, and its omelet is ready (0.1 min)",
    "nothing 34-42 Gus has the copper pan (0.8 min)",
  ]
  expect tab.attribute(css(".overview .gus .waits"), "d") == ""
}

test "a wait that began long ago is still drawn, and the lanes follow the clock back" {
  tab = ending_of(:monday, "i-i-")
  tab.type("Time", "700")
  expect bars(tab, ".lane.gus")
    == ["wait 1-1400 Gus waits for the iron pan, which Dot has (139.9 min)"]
  expect tab.count(css(".lane.gus .glyph-iron")) == 1
  expect tab.attribute(css(".strip"), "style") == "--now: 700;"
  expect tab.attribute(css(".now"), "d") == "M 700 0 v 25"
}

// What a picture is made of, which is enough to tell any two of the cards' pictures apart.
fn picture_in(tab: BrowserTab, place: Str) -> (List<Int>, Text?) {
  parts: List<Text> = ["path", "circle", ".glyph-iron", ".glyph-copper", ".glyph-whisk"]
  first_line = css("{place} svg > path:first-child, {place} svg > g:first-child > path:first-child")
  (parts.map(part => tab.count(css("{place} svg {part}"))), tab.attribute(first_line, "d"))
}

// The other cards take one tick, and their bars are too narrow for a picture.
test "a bar has the same picture as the card that's being worked on" {
  tab = open_tab("/?day=monday&plan=-ewickbWIC-")
  tab.type("Time", "33")
  cards: List<(Text, Text)> = [
    ("Fetch eggs", "takes two eggs"),
    ("Crack", "cracks two eggs"),
    ("Whisk", "whisks the bowl"),
    ("Wash whisk", "washes the whisk"),
    ("Wash iron", "washes the iron pan"),
    ("Wash copper", "washes the copper pan"),
  ]
  in_tray = cards.map(((label, _)) => picture_in(tab, "[aria-label='Add {label}']"))
  expect Set.of(in_tray).size == cards.size
  expect cards.map(((_, story)) => picture_in(tab, ".bar[aria-label^='Gus {story}']")) == in_tray
}

// Gus and Mei never wash up, and Dot is back at the rack with her eggs after five ticks.
test "a wait for any pan is shown with both holders wherever it's told, and counted once" {
  (code, holders, words, caption, held_by) = each(
    (
      "ep-i-c",
      ["Gus", "Mei"],
      "which Gus and Mei have",
      "Gus's or Mei's",
      "Gus (iron), Mei (copper)",
    ),
    (
      "ep-c-i",
      ["Mei", "Gus"],
      "which Mei and Gus have",
      "Mei's or Gus's",
      "Mei (iron), Gus (copper)",
    ),
    ("ep-ic-", ["Gus", "Gus"], "and Gus has both", "Gus's", "Gus (both)"),
  )
  tab = open_tab("/?day=monday&plan={code}")
  tab.type("Time", "25")
  for at, pan in ["iron", "copper"] {
    expect tab.count(css(".bubble.waiting .awaited-{pan} .glyph-{pan}")) == 1
    expect tab.texts(css(".bubble.waiting .awaited-{pan} text")) == [holders[at]]
  }

  expect tab.texts(css(".dot .doing")) == ["waits for any pan, {words}"]
  expect bars(tab, ".lane.dot").last() == "wait 5-25 Dot waits for any pan, {words} (2.0 min)"
  expect tab.texts(css(".lane.dot .wait")) == ["any pan: {caption}"]
  expect tab.texts(css(".delays tbody tr > *")) == ["Dot", "any pan", held_by, "1", "2.0"]
}

test "the timeline shows from when a cook has gone home, but not before the clock gets there" {
  tab = open_tab("/?day=sunday&plan=heecwkkbosCWiosI-ecwkbosCW-heecwkkbosCWiosI")
  tab.type("Time", "800")
  expect tab.count(css(".bar.home")) == 0
  tab.click("Step forward")
  expect tab.texts(css(".bar.home")) == ["80.1"]

  tab.click("Skip to the end")
  expect bars(tab, ".lane.dot")
    == ["home 801-997 Dot has gone home, from 80.1 minutes on (19.6 min)"]
  expect tab.texts(css(".bar.home")) == ["gone home at 80.1 min", "gone home at 87.6 min"]
  expect Cook.all.map(cook => tab.attribute(css(".overview .{cook.name} .busy"), "d") else "")
    == ["M 0 5 H 801", "M 0 12.5 H 997", "M 0 20 H 876"]

  tab.click(css(".lane.mei .home"))
  expect tab.texts(css(".figure-hurry b")) == ["87.6"]
}

test "the cook whose leaving ends the service has a mark on the timeline too, even on a phone" {
  tab = ending_of(:monday, "he-h-")
  expect tab.texts(css(".bar.home")) == ["14.6", "14.5"]
  for width in [320, 1121, 1280] {
    tab.resize(width, 800)
    (lanes, mark) = (tab.bounding_box(css(".lanes")), tab.bounding_box(css(".dot .home .caption")))
    expect mark.width >= 40.0 and lanes.x <= mark.x and mark.x + mark.width <= lanes.x + lanes.width
  }
}
