import ./cards { Card }
import ./circle
import ./crew { Need, Thing }
import ./days { Day }
import ./food { Food, PanState }
import ./setup { Spot }

fn served_by(code: Str) -> Service {
  run(Setup {}, Plan.from_code(code) else panic("the code is valid"))
}

// The times in these tests agree with a separate prototype of the rules.
test "service ends with the fortieth omelet" {
  service = served_by("iosI-cosC-eewkkbW")
  expect service.ending == :fed
  expect service.score == Score { omelets: 40, ticks: 676, cards: 15 }
}

test "an omelet that's served on the stroke of noon counts" {
  plan = Plan.from_code("eewkkbW-iosI-cosC") else panic("the code is valid")
  expect run(Setup { minutes_to_noon: 63 }, plan).score.ticks == 630
  expect run(Setup { minutes_to_noon: 63 }, plan).ending == :fed
  expect run(Setup { minutes_to_noon: 62 }, plan).ending == :noon
}

test "service is called off two minutes after the last cook stops" {
  service = served_by("ekiwbosWI-ewkbWcosC-ekwbiWosI")
  expect service.ending == :standstill
  expect service.score == Score { omelets: 6, ticks: 202 + 20, cards: 27 }
}

test "a circle of two doesn't end the service while the third cook can move" {
  service = served_by("icIC-ciCI-wW")
  expect service.ending == :noon
  expect circle.find(service.frames[1200].kitchen.custody).size == 2
}

expect served_by("--").score == Score { omelets: 0, ticks: 0, cards: 0 }

test "service ends when the last egg goes down the sink" {
  plan = Plan.from_code("ewkbWioI--") else panic("the code is valid")
  expect run(Setup { eggs: 6 }, plan).ending == :out_of_eggs
  expect run(Setup { eggs: 96 }, plan).ending == :noon
}

test "a fortieth omelet that takes the last two eggs is a win" {
  plan = Plan.from_code("ewkbW-cosC-ewkbW") else panic("the code is valid")
  service = run(Setup { eggs: 80 }, plan)
  expect service.ending == :fed and service.frames[service.score.ticks].kitchen.food.unused == 0
}

fn served_on(day: Day, code: Str) -> Service {
  run(day.setup(), Plan.from_code(code) else panic("the code is valid"))
}

fn Service.food_left(self) -> Food { @frames[@score.ticks].kitchen.food }

// The iron pan, and then the copper one.
fn Service.pans_at(self, tick: Int) -> (PanState, PanState) {
  food = @frames[tick].kitchen.food
  (food.pan(:iron), food.pan(:copper))
}

test "a cook with both pans saves the copper omelet, which would burn first" {
  fed = served_on(:monday, "wbW-ciooWssCI-ek")
  expect fed.score == Score { omelets: 40, ticks: 805, cards: 14 }
  expect fed.food_left().ledger().spoiled == 0

  late = served_on(:monday, "ewkbW-icooessIC-")
  expect late.ending == :noon and late.score.omelets == 27
  expect (late.food_left().lost_to(:dropped), late.food_left().lost_to(:burnt)) == (38, 0)
}

// On Thursday, iron sets in six ticks and burns in ten, and copper in four and six.
test "the iron omelet goes first when it's nearer to burning" {
  service = served_on(:thursday, "ewkbW--icoobokssIC")
  expect service.pans_at(50) == (:cooking(9), :cooking(4))
  expect service.pans_at(51) == (:dirty, :cooking(5))
  expect service.pans_at(52) == (:dirty, :dirty)
  expect service.ending == :noon and service.score.omelets == 22
  expect service.food_left().ledger().spoiled == 0
}

test "when both omelets have one tick left, the iron one is served and the copper one burns" {
  service = served_on(:thursday, "eewkkbW-icobobbssIC-")
  expect service.pans_at(43) == (:cooking(9), :cooking(5))
  expect service.pans_at(44) == (:dirty, :ruined)
  expect service.ending == :noon and service.score.omelets == 24
  expect service.food_left().lost_to(:burnt) == 36
}

// This goes only by what the cooks are seen to do, and not by Custody's own record of the waits.
fn expect_fair_shares(frames: [Frame], thing: Thing) {
  var waited: PerCook<Int> = [0, 0, 0]
  for tick in 1..frames.size {
    (before, after) = (frames[tick - 1], frames[tick])
    for cook in Cook.all {
      is_waiting = before.activity(cook) is :wait(link) and link.holdings().any(it => it.0 == thing)
      waited[Int(cook)] = if is_waiting { waited[Int(cook)] + 1 } else { 0 }
      if before.activity(cook) is :work(card) and card.takes == Need.the(thing) {
        expect before.kitchen.custody.holder(thing) == cook
      }
    }

    holder = after.kitchen.custody.holder(thing) else continue
    if before.kitchen.custody.holder(thing) != holder { expect waited.max() == waited[Int(holder)] }
  }
}

test "with any routines, things go to whoever was seen to wait longest" (
  cards: List<(Cook, Card)>,
  sink: Spot,
  hook: Spot,
) {
  // Routines that are wholly random seldom put anything back, so these start from ones that do.
  var plan = Plan.from_code("ewkbWiosI-ewkbWcosC-iosI") else panic("the code is valid")
  for (cook, card) in cards { plan.routines[Int(cook)].push(card) }
  service = run(Setup { minutes_to_noon: 12, sink, hook }, plan)
  for thing in Thing.all { expect_fair_shares(service.frames, thing) }
  if service.ending == :standstill {
    expect not circle.find(service.frames[service.score.ticks].kitchen.custody).is_empty()
  }
}
