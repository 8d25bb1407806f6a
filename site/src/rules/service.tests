import ./cards { Card }
import ./circle
import ./crew { Need, Thing }
import ./days { Day }
import ./food { Food, Ledger, Mishap, PanState }
import ./plans { plan_of }
import ./setup { Spot }

fn served_by(code: Str) -> Service { run(Setup {}, plan_of(code)) }

fn served_on(day: Day, code: Str) -> Service { run(day.setup(), plan_of(code)) }

fn all_with(routine: Str) -> Text { "{routine}-{routine}-{routine}" }

fn Service.food_left(self) -> Food { @last_kitchen().food }

fn Service.omelets_by_cook(self) -> List<Int> {
  Cook.all.map(cook => @food_left().supply_for(cook).omelets)
}

// The iron pan, and then the copper one.
fn Service.pans_at(self, tick: Int) -> (PanState, PanState) {
  food = @frames[tick].kitchen.food
  (food.pan(:iron), food.pan(:copper))
}

fn Service.holder_at(self, tick: Int, thing: Thing) -> Cook? {
  @frames[tick].kitchen.custody.holder(thing)
}

fn Service.waiting_since(self, tick: Int, cook: Cook) -> Int? {
  @frames[tick].kitchen.custody.wait_of(cook)?.since
}

// The tick at which a circle is first named, and its cooks.
fn Service.first_circle(self) -> (Int, List<Cook>)? {
  tick = try @frames.find_where(frame => not circle.find(frame.kitchen.custody).is_empty())
  (tick, circle.find(@frames[tick].kitchen.custody).map(holdup => holdup.cook))
}

fn Service.home_times(self) -> List<Int?> { Cook.all.map(cook => @home_time(cook)) }

// How service ends.

// The times in these tests agree with a separate prototype of the rules.
test "service ends with the fortieth omelet" {
  service = served_by("iosI-cosC-eewkkbW")
  expect service.ending == :fed
  expect service.score == Score { omelets: 40, ticks: 676, cards: 15 }
}

test "an omelet that's served on the stroke of noon counts" {
  plan = plan_of("eewkkbW-iosI-cosC")
  expect run(Setup { minutes_to_noon: 63 }, plan).score.ticks == 630
  expect run(Setup { minutes_to_noon: 63 }, plan).ending == :fed
  expect run(Setup { minutes_to_noon: 62 }, plan).ending == :noon
}

test "a fortieth omelet that takes the last two eggs is a win" {
  plan = plan_of("ewkbW-cosC-ewkbW")
  service = run(Setup { eggs: :shared(80) }, plan)
  expect service.ending == :fed and service.last_kitchen().food.ledger().unused == 0
}

test "service ends when the last egg goes down the sink" {
  plan = plan_of("ewkbWioI--")
  expect run(Setup { eggs: :shared(6) }, plan).ending == :out_of_eggs
  expect run(Setup { eggs: :shared(96) }, plan).ending == :noon
}

test "the eggs are gone only when everyone's are" {
  (code, ending) =
    each(("ewkbWpoP-ewkbWpoP-", Ending.noon), ("ewkbWpoP-ewkbWpoP-ewkbWpoP", Ending.out_of_eggs))
  plan = plan_of(code)
  service = run(Setup { eggs: :apiece(4) }, plan)
  expect service.ending == ending and service.food_left().ledger_of(:dot).spoiled == 4
}

test "service is called off two minutes after the last cook stops" {
  service = served_by("ekiwbosWI-ewkbWcosC-ekwbiWosI")
  expect service.ending == :standstill
  expect service.score == Score { omelets: 6, ticks: 202 + 20, cards: 27 }
}

expect served_by("--").score == Score { omelets: 0, ticks: 0, cards: 0 }

expect served_by("--").ending == :standstill

test "service ends as the last cook with cards goes home, even on the stroke of noon" {
  service = served_on(:monday, each("he-h-", "h-he-"))
  expect service.ending == :gone_home
    and service.score == Score { omelets: 0, ticks: 146, cards: 3 }
  expect service.food_left().ledger().in_progress == 4
  expect service.food_left().lost_to(:dropped) == 92

  plan = plan_of("he--")
  at_noon = run(Setup { minutes_to_noon: 5, eggs: :apiece(32) }, plan)
  expect at_noon.ending == :gone_home and at_noon.score.ticks == 50
}

// Circles.

test "a circle of two doesn't end the service while the third cook can move" {
  service = served_by("icIC-ciCI-wW")
  expect service.ending == :noon
  expect circle.find(service.frames[1200].kitchen.custody).size == 2
}

test "a cook who waits for any pan is in a circle only if no holder can get out" {
  both = served_on(:monday, "wep-icw-")
  expect both.first_circle() == some((8, [Cook.dot, Cook.gus]))
  expect both.holder_at(8, :iron) == Cook.gus and both.holder_at(8, :copper) == Cook.gus

  behind = served_on(:monday, "ep-iec-cei")
  expect behind.first_circle() == some((8, [Cook.gus, Cook.mei]))
  expect behind.frames[8].kitchen.custody.wait_of(:dot)?.need == Need.any_pan

  at_work = served_on(:monday, "wep-iw-c")
  expect at_work.first_circle() is none and at_work.ending == :noon
  expect at_work.frames.all(frame => frame.activity(:mei) is not :wait(_))
}

test "two cooks who wait on each other aren't a circle while the third can free a pan" {
  service = served_on(:saturday, "ewkpbosWP-epwkbosWP-eposP")
  for frame in service.frames[15..24] {
    expect frame.activity(:dot) is :wait(dot) and dot.obstacle == :both_pans(:gus, :mei)
    expect frame.activity(:gus) is :wait(gus) and gus.obstacle == :held(:whisk, :dot)
  }

  expect service.first_circle() is none and service.holder_at(24, :copper) == Cook.dot
  expect service.ending == :noon and service.omelets_by_cook() == [9, 9, 0]
  expect service.food_left().ledger_of(:mei)
    == Ledger { unused: 0, in_progress: 4, served: 0, spoiled: 28 }
}

test "Saturday's manager has all three cooks in one circle" {
  service = run(Day.saturday.setup(), Day.saturday.managers_plan())
  expect [Thing.whisk, Thing.iron, Thing.copper].filter_map(thing => service.holder_at(5, thing))
    == [Cook.dot, Cook.gus, Cook.mei]
  expect Thing.all.all(thing => service.holder_at(4, thing) is none)
  expect service.first_circle() == some((14, [Cook.dot, Cook.gus, Cook.mei]))
  expect service.ending == :standstill
    and service.score == Score { omelets: 0, ticks: 34, cards: 27 }
}

test "a circle ends the service once the third cook has gone home, and it has lasted two minutes" {
  service = served_on(:saturday, "he-wi-iw")
  expect service.first_circle() == some((2, [Cook.gus, Cook.mei]))
  expect service.home_times() == [some(50), none, none]
  expect service.ending == :standstill and service.score.ticks == 50

  plan = plan_of("he-wi-iw")
  early = run(Setup { eggs: :apiece(2) }, plan)
  expect early.home_times() == [some(5), none, none]
  expect early.ending == :standstill and early.score.ticks == 2 + 20
}

// Who gets what.

// This goes only by what the cooks are seen to do, and not by Custody's own record of the waits.
fn expect_fair_shares(frames: [Frame], thing: Thing) {
  var waited: PerCook<Int> = [0, 0, 0]
  for tick in 1..frames.size {
    (before, after) = (frames[tick - 1], frames[tick])
    for cook in Cook.all {
      is_waiting =
        before.activity(cook) is :wait(holdup) and holdup.holdings().any(it => it.0 == thing)
      waited[Int(cook)] = if is_waiting { waited[Int(cook)] + 1 } else { 0 }
      if before.activity(cook) is :work(card) and card.takes == Need.the(thing) {
        expect before.kitchen.custody.holder(thing) == cook
      }

      // A cook who gets the iron pan by asking for any pan has left the copper one's line.
      if thing == :copper
          and before.activity(cook) is :wait(holdup)
          and holdup.obstacle is :both_pans(_, _)
          and after.kitchen.custody.holder(:iron) == cook {
        waited[Int(cook)] = 0
      }
    }

    holder = after.kitchen.custody.holder(thing) else continue
    if before.kitchen.custody.holder(thing) != holder { expect waited.max() == waited[Int(holder)] }
  }
}

test "with any routines, things go to whoever was seen to wait longest" (
  cards: List<(Cook, Card)>,
  sink: Spot,
  hook: Spot,
) {
  // Routines that are wholly random seldom put anything back, so these start from ones that do.
  var plan = plan_of("ewkbWiosI-ewkbWcosC-iosI")
  for (cook, card) in cards { plan.routines[Int(cook)].push(card) }
  service = run(Setup { minutes_to_noon: 12, sink, hook }, plan)
  for thing in Thing.all { expect_fair_shares(service.frames, thing) }
  if service.ending == :standstill {
    expect not circle.find(service.last_kitchen().custody).is_empty()
  }
}

test "a pan goes to whoever has waited longest, by name or for any pan" {
  service = served_on(:monday, "icIC-pP-eiI")
  expect service.holder_at(1, :iron) == Cook.dot and service.holder_at(1, :copper) == Cook.gus
  expect service.waiting_since(10, :mei) == 5 and service.waiting_since(10, :gus) == 6
  expect service.holder_at(10, :iron) == Cook.dot and service.holder_at(11, :iron) == Cook.mei
  expect service.holder_at(14, :copper) == Cook.dot and service.holder_at(15, :copper) == Cook.gus
  expect service.waiting_since(24, :gus) == 20 and service.waiting_since(24, :mei) == 22
  expect service.holder_at(24, :iron) == Cook.dot and service.holder_at(25, :iron) == Cook.gus
}

test "of two free pans, Fetch any pan takes the iron one, even from a cook who asked for it" {
  service = served_on(:monday, "pP-iI-cC")
  expect service.holder_at(1, :iron) == Cook.dot and service.holder_at(1, :copper) == Cook.mei
  expect service.waiting_since(1, :gus) == 1
}

test "a cook with a pan still walks to the rack for any pan, and takes nothing" {
  service = served_on(:monday, "cep--")
  activities = service.frames[6..9].map(frame => frame.activity(:dot))
  expect activities == [Activity.walk(:fetch_any_pan), :walk(:fetch_any_pan), :work(:fetch_any_pan)]
  expect service.frames.all(frame => frame.kitchen.custody.holder(:iron) is none)
}

// Serving from two pans.

test "a cook with both pans saves the copper omelet, which would burn first" {
  fed = served_on(:monday, "wbW-ciooWssCI-ek")
  expect fed.score == Score { omelets: 40, ticks: 805, cards: 14 }
  expect fed.food_left().ledger().spoiled == 0

  late = served_on(:monday, "ewkbW-icooessIC-")
  expect late.ending == :noon and late.score.omelets == 27
  expect (late.food_left().lost_to(:dropped), late.food_left().lost_to(:burnt)) == (38, 0)
}

// On Thursday, iron sets in six ticks and burns in ten, and copper in four and six.
test "the iron omelet goes first when it's nearer to burning" {
  service = served_on(:thursday, "ewkbW--icoobokssIC")
  expect service.pans_at(50) == (:cooking(9), :cooking(4))
  expect service.pans_at(51) == (:dirty, :cooking(5))
  expect service.pans_at(52) == (:dirty, :dirty)
  expect service.ending == :noon and service.score.omelets == 22
  expect service.food_left().ledger().spoiled == 0
}

test "when both omelets have one tick left, the iron one is served and the copper one burns" {
  service = served_on(:thursday, "eewkkbW-icobobbssIC-")
  expect service.pans_at(43) == (:cooking(9), :cooking(5))
  expect service.pans_at(44) == (:dirty, :ruined)
  expect service.ending == :noon and service.score.omelets == 24
  expect service.food_left().lost_to(:burnt) == 36
}

// Going home.

test "the others go on cooking from the jug after a cook has gone home" {
  service = served_on(:monday, "hek-cosC-wbW")
  expect service.home_times() == [some(884), none, none]
  expect service.score == Score { omelets: 40, ticks: 1102, cards: 10 }
  expect service.food_left().ledger().in_progress == 16
}

test "a cook who looks in as the last eggs are taken goes home only if the taker is senior" {
  expect served_on(:monday, "he-h-").home_times() == [some(146), some(145), none]
  expect served_on(:monday, "h-he-").home_times() == [some(146), some(146), none]
}

test "at the weekend only a cook's own carton keeps them at work, and looking in is no shrug" {
  service = served_on(:saturday, "he-h-")
  expect service.home_times() == [some(50), none, none] and service.ending == :noon
  expect service.food_left().ledger_of(:dot)
    == Ledger { unused: 0, in_progress: 4, served: 0, spoiled: 28 }
  expect service.frames[1..850].all(frame => frame.activity(:gus) == :work(:go_home))
}

test "Go home costs time and a card even if nobody goes" {
  service = served_on(:monday, "heewkkbW-iosI-cosC")
  expect service.home_times() == [none, none, none]
  expect service.score == Score { omelets: 40, ticks: 650, cards: 16 }
}

// Dot's first Go home always finds her holding the utensil, and her second never does.
test "a cook with a pan or the whisk doesn't go home until they've washed it" {
  (fetch, wash) = each(("i", "I"), ("c", "C"), ("w", "W"), ("p", "P"))
  kept = served_on(:saturday, "{fetch}eh--")
  expect kept.home_times() == [none, none, none] and kept.ending == :noon
  expect kept.frames.any(frame => frame.activity(:dot) == :shrug(:go_home, :washing_up_left))

  // A round takes 15 ticks and the first takes one less, and her carton lasts for 16 of them.
  washed = served_on(:saturday, "{fetch}eh{wash}h--")
  expect washed.home_times() == [some(239), none, none]
  expect washed.frames[231].activity(:dot) == :shrug(:go_home, :washing_up_left)
}

// What feeds the bus on each day.

test "Monday can be fed with Fetch any pan and Wash pan, or with the pans by name" {
  expect served_on(:monday, "ewkbW-posP-posP").score
    == Score { omelets: 40, ticks: 1174, cards: 13 }
  expect served_on(:monday, "eewkkbW-iosI-cosC").score
    == Score { omelets: 40, ticks: 630, cards: 15 }
}

test "Friday is fed by noon only once Dot goes home" {
  late = served_on(:friday, "ek-cosC-wbW")
  expect late.ending == :noon and late.score.omelets == 34
  service = served_on(:friday, "hek-cosC-wbW")
  expect service.home_times() == [some(962), none, none]
  expect service.score == Score { omelets: 40, ticks: 1011, cards: 10 }
}

test "routines that pass eggs from cook to cook feed nobody at the weekend" {
  service = served_on(:saturday, "eioksI-cosC-ewkbW")
  food = service.food_left()
  expect service.ending == :noon and service.score.omelets == 0
  expect food.supply_for(:dot).in_bowl == 6
    and food.supply_for(:dot).waste[Int(Mishap.spilled)] == 26
  expect food.supply_for(:gus).unused == 32 and food.supply_for(:mei).in_jug == 32
}

test "Saturday is fed by three like routines, and quickest by whisking four eggs at once" {
  plain = served_on(:saturday, all_with("ewkbWposP"))
  expect plain.ending == :noon and plain.score == Score { omelets: 38, ticks: 850, cards: 27 }
  expect served_on(:saturday, all_with("epoksPwbW")).score
    == Score { omelets: 40, ticks: 838, cards: 27 }
  quick = served_on(:saturday, all_with("eewkkbWposPposP"))
  expect quick.score == Score { omelets: 40, ticks: 697, cards: 45 }
  expect quick.omelets_by_cook() == [14, 14, 12]
}

test "Sunday jams in the aisle, unless only one pan's holder goes for the whisk" {
  jammed = run(Day.sunday.setup(), Day.sunday.managers_plan())
  expect jammed.first_circle() == some((19, [Cook.dot, Cook.gus]))
  expect jammed.ending == :standstill and jammed.score.ticks == 39
  expect served_on(:sunday, all_with("ecwokbsCW")).score
    == Score { omelets: 40, ticks: 1240, cards: 27 }
  expect served_on(:sunday, all_with("eecwkkbosCWiosI")).score
    == Score { omelets: 40, ticks: 820, cards: 45 }
}

test "Sunday is fed sooner when the cooks who are out of eggs go home" {
  service = served_on(:sunday, "heecwkkbosCWiosI-ecwkbosCW-heecwkkbosCWiosI")
  expect service.home_times() == [some(801), none, some(876)]
  expect service.score == Score { omelets: 40, ticks: 997, cards: 41 }
  expect service.omelets_by_cook() == [14, 12, 14]
  expect served_on(:sunday, "eecwkkbosCWiosI-ecwkbosCW-eecwkkbosCWiosI").score
    == Score { omelets: 40, ticks: 1156, cards: 39 }
}
