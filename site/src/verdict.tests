import random
import test_tabs { BrowserTab, css, open_tab }
import ./helpers { ending_of, managers_ending, open_saved_game }
import ./rules/cards { Card, Plan }
import ./rules/crew { Cook }
import ./rules/days { Day }
import ./rules/plans { plan_of }
import ./rules/service { Ending, Service, run }

with test_tabs

// How service ended.

// Gus and Mei wash each pan as soon as they've poured into it.
test "service ends as the last egg is lost, and not while it's still in a pan" {
  tab = ending_of(:monday, "eewkkbW-ioI-coC")
  expect tab.texts(css(".verdict h2")) == ["That was the last egg"]
  expect tab.texts(css(".reason"))[0] == "The biggest loss: 96 eggs washed down the sink."
  expect tab.texts(css(".eggs dd")) == ["0", "0", "0", "96"] and not tab.is_visible("Next day")
  expect tab.count(css(".verdict.won")) == 0
  tab.click("Step back")
  expect tab.texts(css(".eggs dd")) == ["0", "2", "0", "94"] and tab.count(css(".verdict")) == 0
}

test "the eggs aren't gone while a cook still has some in hand" {
  tab = ending_of(:monday, "e--")
  expect tab.texts(css(".eggs dd")) == ["0", "4", "0", "92"]
  expect tab.texts(css(".verdict h2")) == ["It's noon, and the bus can't wait"]
}

// Dot and Gus never need the aisle or a utensil, and neither has a card that they never manage.
test "when everyone has gone home, the card says so with the usual figures, troubles and goals" {
  tab = ending_of(:monday, "he-h-")
  expect tab.texts(css(".verdict h2")) == ["Everyone has gone home"]
  expect tab.texts(css(".result")) == ["0 of 40 omelets · 14.6 minutes · 3 cards"]
  expect tab.texts(css(".reason")) == ["The biggest loss: 92 eggs dropped from full hands."]
  expect tab.texts(css(".eggs dd")) == ["0", "4", "0", "92"] and not tab.is_visible("Next day")
  expect standings(tab)
    == (
      [
        "40 omelets by noon: 40 omelets short",
        "within 80 minutes: feed the bus first",
        "with 9 cards or fewer: feed the bus first",
      ],
      [0, 0, 0],
    )
}

// The troubles that the card blames.

// Dot's round takes 31 ticks, so she cracks 90 eggs by noon. Six of them stay in the bowl.
test "if the whisk is never fetched, the verdict says what was spilled and who shrugged" {
  tab = open_tab("/")
  tab.click("Clear Gus's routine")
  tab.click("Clear Mei's routine")
  tab.click("Remove Fetch whisk from Dot")
  tab.click("Skip to the end")
  expect tab.is_visible("It's noon, and the bus can't wait") and tab.texts(css("time")) == ["12:00"]
  expect tab.texts(css(".reason")) == [
    "The biggest loss: 84 eggs spilled from a full bowl.",
    "Dot shrugged at every Whisk card, at first with “no whisk in hand”.",
  ]
}

// Gus's first Crack comes before he has any eggs, but his later ones work. He never has a pan.
test "the verdict blames the first card that never worked, and not one that sometimes did" {
  tab = ending_of(:monday, "-keos-")
  expect tab.texts(css(".reason"))[1]
    == "Gus shrugged at every Cook card, at first with “no empty pan in hand”."
}

// Noon finds Gus 1.4 minutes into watching his first omelet set.
test "a Serve card that noon cut short wasn't shrugged at, so the next trouble is named" {
  tab = ending_of(:friday, "eioksI-icoossIC-ewkbWposP")
  expect tab.texts(css(".result")) == ["20 of 40 omelets · 110.0 minutes · 23 cards"]
  expect tab.texts(css(".reason")) == [
    "The biggest loss: 38 eggs spilled from a full bowl.",
    "Mei shrugged at every Cook card, at first with “the jug is empty”.",
  ]
}

test "a cook who looks in the fridge all morning isn't said to have shrugged" {
  tab = ending_of(:saturday, "he-h-")
  expect tab.texts(css(".verdict h2")) == ["It's noon, and the bus can't wait"]
  expect tab.texts(css(".reason")) == ["The biggest loss: 28 eggs dropped from full hands."]
}

// They both reach the hook after one tick.
test "waiting all morning for a cook who never washes up isn't a circle" {
  tab = ending_of(:monday, "w-w-")
  expect tab.texts(css(".reason")) == ["Gus spent 139.9 minutes waiting for Dot's whisk."]
}

test "a morning's wait for any pan is blamed on both holders, even if they're the same cook" {
  (code, pans) = each(
    ("ep-i-c", "Gus's iron pan or Mei's copper pan"),
    ("ep-ic-", "Gus's iron pan or Gus's copper pan"),
  )
  tab = ending_of(:monday, code)
  expect tab.texts(css(".result")) == ["0 of 40 omelets · 140.0 minutes · 4 cards"]
  expect tab.texts(css(".reason")) == ["Dot spent 139.5 minutes waiting for {pans}."]
}

test "of several waits, the verdict names the one at the top of the table" {
  tab = managers_ending(:thursday)
  expect tab.texts(css(".delays tbody tr:first-child > *"))[..3] == ["Mei", "aisle", "Dot"]
  expect tab.texts(css(".reason"))[1] == "Mei spent 3.5 minutes waiting for Dot to leave the aisle."
}

// Who couldn't go home.

test "a cook who shrugged at Go home and is still at work is named, at noon or after a win" {
  (day, code, result, names) = each(
    (Day.saturday, "eewkkbWpohsP-pP-", "15 of 40 omelets · 85.0 minutes · 14 cards", "Dot"),
    (
      Day.sunday,
      "eechwkkbosCWiosI-ecwkbosCW-eechwkkbosCWiosI",
      "40 of 40 omelets · 127.6 minutes · 41 cards",
      "Dot and Mei",
    ),
  )
  tab = ending_of(day, code)
  expect tab.texts(css(".result")) == [result]
  expect tab.texts(css(".reason")).last() == "{names} couldn't go home without washing up first."
}

test "who couldn't go home is said in one sentence, after the troubles or the circle" {
  expect ending_of(:monday, "ihe-ch-wh").texts(css(".reason")) == [
    "The biggest loss: 92 eggs dropped from full hands.",
    "Dot, Gus and Mei couldn't go home without washing up first.",
  ]
  expect ending_of(:monday, "whe-ci-ic").texts(css(".reason")) == [
    "A circle! Gus waits for Mei's iron pan. Mei waits for Gus's copper pan.",
    "Dot couldn't go home without washing up first.",
  ]
}

test "a cook who shrugged at Go home, washed up and left isn't said to have been kept" {
  tab = ending_of(:monday, "eihIh--")
  expect tab.texts(css(".result")) == ["0 of 40 omelets · 72.1 minutes · 5 cards"]
  expect tab.texts(css(".reason")) == ["The biggest loss: 92 eggs dropped from full hands."]
}

const workable = [
  "eewkkbW-iosI-cosC", "ewkbWposP-ewkbWposP-ewkbWposP", "eecwkkbosCWiosI-ecwkbosCW-ecwkbosCW",
  "eewkkbW-ioI-coC", "ie-ce-we", "eiI-ecC-ewW", "we-ci-ic", "ieeeeeeeewW-eoeoeoeoeowi-",
]

// Routines that get through some eggs, with Go home dropped in anywhere.
fn drawn_plan(edit rng: random.Rng) -> Plan {
  var plan = plan_of(workable[rng.below(workable.size)])
  for edit routine in plan.routines {
    if rng.below(4) > 0 { routine.insert(rng.below(routine.size + 1), Card.go_home) }
  }

  plan
}

// This follows each cook through the service, and shares no code with the card.
fn turned_back(service: Service) -> List<Cook> {
  var is_turned_back = [false, false, false]
  for frame in service.frames {
    for at, activity in frame.activities {
      if activity is :shrug(_, :washing_up_left) { is_turned_back[at] = true }
      if activity == :home { is_turned_back[at] = false }
    }
  }

  Cook.all.filter(cook => is_turned_back[Int(cook)])
}

// Of the services that are drawn, the page is shown the first with each group of such cooks, and
// the first of each ending that has any.
test "at any ending, the card names just the cooks whom washing up kept from going home" {
  set_time_limit(120s)
  var rng = random.new(1), groups = Set<List<Cook>>(), seen_endings = Set<Ending>()
  for _ in 0..400 {
    (day, plan) = (Day.all[rng.below(Day.all.size)], drawn_plan(edit rng))
    service = run(day.setup(), plan)
    kept = turned_back(service)
    if groups.has(kept) and (kept.is_empty() or seen_endings.has(service.ending)) { continue }
    groups.add(kept)
    if not kept.is_empty() { seen_endings.add(service.ending) }

    tab = ending_of(day, plan.code())
    said = tab.texts(css(".reason")).filter(line => line.contains("couldn't go home"))
    expect said.size == min(kept.size, 1)
    expect Cook.all.filter(cook => said.any(line => line.contains(cook.label))) == kept
    tab.close()
  }

  // Nobody is still at work when everyone has gone home.
  expect groups.size == 8
  expect Ending.all.filter(ending => not seen_endings.has(ending)) == [Ending.gone_home]
}

// The goals.

// The card's three lines, and which of them have a star.
fn standings(tab: BrowserTab) -> (List<Text>, List<Int>) {
  stars = [1, 2, 3].map(at => tab.count(css(".standings li:nth-child({at}) .earned")))
  (tab.texts(css(".standings li")), stars)
}

test "a win's card gives this service's goals and misses, whatever the day's bests are" {
  tab = open_saved_game(
    `{"plans":{"monday":"wbW-ciooWssCI-ek"},"bests":{"monday":{"ticks":630,"cards":9}}}`
  )
  tab.click("Skip to the end")
  expect tab.count(css(".days .earned")) == 3
  expect standings(tab)
    == (
      [
        "40 omelets by noon: met",
        "within 80 minutes: 0.5 minutes over",
        "with 9 cards or fewer: 5 cards too many",
      ],
      [1, 0, 0],
    )
}

test "the card goes by its own day's goals" {
  tab = ending_of(:friday, "ewkbW-cosC-ewkbW")
  expect standings(tab)
    == (
      [
        "40 omelets by noon: met",
        "within 89 minutes: met",
        "with 9 cards or fewer: 5 cards too many",
      ],
      [1, 1, 0],
    )
}

// The manager's Wednesday stops at 25.4 minutes, and Monday's noon comes at 140.
test "a loss meets no goal, even one whose limit it stayed within" {
  expect standings(managers_ending(:wednesday))
    == (
      [
        "40 omelets by noon: 33 omelets short",
        "within 63 minutes: feed the bus first",
        "with 13 cards or fewer: 7 cards too many",
      ],
      [0, 0, 0],
    )

  tab = ending_of(:monday, "e--")
  expect standings(tab)
    == (
      [
        "40 omelets by noon: 40 omelets short",
        "within 80 minutes: 60.0 minutes over",
        "with 9 cards or fewer: feed the bus first",
      ],
      [0, 0, 0],
    )
}

// The cooks' faces.

// How many faces look pleased in the picture, over the routines and on the card.
fn pleased_faces(tab: BrowserTab) -> List<Int> {
  [".scene", ".routine", ".verdict"].map(part => tab.count(css("{part} .looks-pleased")))
}

// Dot is waiting for the aisle as the fortieth omelet goes out.
test "the cooks are pleased by a win, even one who was waiting, and not before it" {
  tab = ending_of(:monday, "ek-cosC-wbW")
  expect pleased_faces(tab) == [3, 3, 3] and tab.count(css(".heart")) == 3
  expect tab.count(css(".looks-cross, .bubble.waiting, .routine.waiting")) == 0
  expect tab.texts(css(".doing")) == List.filled(3, "takes a bow")
  tab.click("Step back")
  expect pleased_faces(tab) == [0, 0, 0] and tab.count(css(".heart")) == 0
}

test "nobody is pleased by a loss" {
  tab = managers_ending(:wednesday)
  expect pleased_faces(tab) == [0, 0, 0] and tab.count(css(".scene .looks-cross")) == 3
}

// Dot and Mei get stuck once the jug has enough in it, and Gus cooks the rest.
test "a win with a circle in it still names the circle, and nobody scowls" {
  tab = ending_of(:monday, "eewkkbiWI-cosC-eiwkbWIk")
  expect tab.texts(css(".reason"))
    == ["A circle! Dot waits for Mei's iron pan. Mei waits for Dot's whisk."]
  expect pleased_faces(tab) == [3, 3, 3] and tab.count(css(".looks-cross")) == 0
}

// Where the card lies.

// One win has a circle in it, and the last three also say who couldn't go home.
const endings = [
  (Day.wednesday, "iosIewkbW-ewkbWcosC-ek", "They could stand there forever"),
  (Day.tuesday, "ekcwbosWC-ewkbiWosI-icoossIC", "They could stand there forever"),
  (Day.saturday, "ewkpbosWP-epwkbosWP-epwkbosWP", "They could stand there forever"),
  (Day.thursday, "iosI-ewkbW-ecoksC", "It's noon, and the bus can't wait"),
  (Day.monday, "eewkkbW-ioI-coC", "That was the last egg"),
  (Day.monday, "he-h-", "Everyone has gone home"),
  (Day.monday, "ek-cosC-wbW", "Everybody ate!"),
  (Day.monday, "eewkkbiWI-cosC-eiwkbWIk", "Everybody ate!"),
  (Day.sunday, "eechwkkbosCWiosI-ecwkbosCW-eechwkkbosCWiosI", "Everybody ate!"),
  (Day.monday, "whe-ci-ic", "It's noon, and the bus can't wait"),
  (Day.monday, "ihe-cho-wh", "It's noon, and the bus can't wait"),
]

test "the card hides no cook or bubble, and isn't cut off, at any ending and any width" {
  set_time_limit(120s)
  (day, code, heading) = endings[each(0..endings.size)]
  tab = ending_of(day, code)
  expect tab.texts(css(".verdict h2")) == [heading]

  // Mei has no cards in he-h-, and so is the only one left.
  present = if code == "he-h-" { 1 } else { 3 }
  for width in [320, 390, 640, 641, 800, 1120, 1121, 1440, 2560] {
    tab.resize(width, 900)
    (card, picture) = (tab.bounding_box(css(".verdict")), tab.bounding_box(css(".picture")))
    cooks = tab.bounding_boxes(css(".scene .cook, .scene .bubble"))
    expect cooks.size == 2 * present and not cooks.any(cook => cook.overlaps(card))
    expect picture.y <= card.y and card.y + card.height <= picture.y + picture.height
    expect not tab.overflows_horizontally(css(".verdict"))
      and not tab.overflows_horizontally(css(".stage"))
  }
}
