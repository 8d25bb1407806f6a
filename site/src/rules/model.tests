// A slow, plain diner, written from README.md and How to play, which every service has to agree
// with. It follows each egg by itself, and keeps a line for each thing in place of timed waits. It
// takes only types and the day's setup from the real code, and has to stay that way.
import ./cards { Card, Plan }
import ./circle { Holdup }
import ./crew { Cook, Thing }
import ./days { Day }
import ./food { Ledger, Mishap, Pan, PanState, Stock }
import ./job { Excuse }
import ./kitchen { Activity }
import ./plans { plan_of }
import ./service { Ending, Frame, run }
import ./setup { Setup, Spot }

type Place = fridge | hands(Cook) | bowl | jug | pan(Pan) | plate | lost(Mishap)

// An egg has no owner on a day when they're shared.
data Egg { owner: Cook?, place: Place }

data Diner {
  setup: Setup,
  plan: Plan,
  eggs: List<Egg>,
  // The cook at the head of a line holds the thing.
  lines: [List<Cook>; 4] = [[], [], [], []],
  is_in_both_lines: [Bool; 3] = [false, false, false],
  at_home: List<Cook> = [],
  spots: [Int; 3] = [1, 1, 1],
  positions: [Int; 3] = [0, 0, 0],
  ticks_worked: [Int; 3] = [0, 0, 0],
  pans: [PanState; 2] = [:clean, :clean],
  is_whisk_dirty: Bool = false,
  tick: Int = 0,
  ticks_waited: [Int; 3] = [0, 0, 0],
}

fn Diner.count(self, place: Place) -> Int { @eggs.count(egg => egg.place == place) }

// A cook only sees, and only moves, eggs that are shared or their own.
fn Egg.is_for(self, cook: Cook, place: Place) -> Bool {
  @place == place and (@owner else cook) == cook
}

fn Diner.count_for(self, cook: Cook, place: Place) -> Int {
  @eggs.count(egg => egg.is_for(cook, place))
}

fn Diner.move(edit self, cook: Cook, eggs: Int, from: Place, to: Place) {
  for _ in 0..eggs {
    at = @eggs.find_where(egg => egg.is_for(cook, from)) else panic("the eggs are there")
    @eggs[at].place = to
  }
}

fn Diner.holder(self, thing: Thing) -> Cook? { @lines[Int(thing)].first() }

fn Diner.put_back(edit self, cook: Cook, thing: Thing) {
  @lines[Int(thing)].retain(it => it != cook)
}

fn Diner.card(self, cook: Cook) -> Card? {
  if @at_home.has(cook) { none } else { @plan.routines[Int(cook)].get(@positions[Int(cook)]) }
}

// Where the cook will be after this tick, unless they have to wait.
fn Diner.heading(self, cook: Cook, card: Card) -> Int {
  goal: Int = match card {
    :fetch_eggs | :go_home => 0
    :fetch_iron | :fetch_copper | :fetch_any_pan => 2
    :fetch_whisk => @setup.hook
    :crack | :whisk => 5
    :cook | :serve => 6
    :wash_whisk | :wash_iron | :wash_copper | :wash_pan => @setup.sink
  }

  @spots[Int(cook)] + (goal - @spots[Int(cook)]).clamp(-1, 1)
}

fn Diner.join_lines(edit self) {
  for cook in Cook.all {
    card = @card(cook) else continue
    next = @heading(cook, card)
    thing: Thing = match (card, next == @spots[Int(cook)]) {
      (_, false) if next is 3 | 4 => :aisle
      (:fetch_iron, true) => :iron
      (:fetch_copper, true) => :copper
      (:fetch_whisk, true) => :whisk
      (:fetch_any_pan, true) if not Pan.all.any(pan => @lines[Int(pan.thing)].has(cook)) => {
        for pan in Pan.all { @lines[Int(pan.thing)].push(cook) }
        @is_in_both_lines[Int(cook)] = true
        continue
      }
      else => continue
    }

    if not @lines[Int(thing)].has(cook) { @lines[Int(thing)].push(cook) }
  }

  for (pan, other) in [(Thing.iron, Thing.copper), (Thing.copper, Thing.iron)] {
    cook = @holder(pan) else continue
    if @is_in_both_lines[Int(cook)] { @put_back(cook, other) }
    @is_in_both_lines[Int(cook)] = false
  }
}

fn Diner.wait(self, cook: Cook) -> Activity? {
  if @is_in_both_lines[Int(cook)] {
    return :wait(Holdup { cook, obstacle: :both_pans(@lines[0][0], @lines[1][0]) })
  }

  thing = try Thing.all.first_where(it => (@lines[Int(it)].find(cook) else 0) > 0)
  :wait(Holdup { cook, obstacle: :held(thing, @lines[Int(thing)][0]) })
}

fn Diner.waits_only_on(self, cook: Cook, group: [Cook]) -> Bool {
  holders = @lines.filter(line => (line.find(cook) else 0) > 0).map(line => line[0])
  not holders.is_empty() and holders.all(holder => group.has(holder))
}

// The smaller groups come first.
const groups: List<List<Cook>> = [[:dot, :gus], [:dot, :mei], [:gus, :mei], [:dot, :gus, :mei]]

fn Diner.circle(self) -> List<Cook> {
  groups.first_where(group => group.all(cook => @waits_only_on(cook, group))) else []
}

fn Diner.pass_tick(edit self) -> List<Activity> {
  waits = Cook.all.map(cook => @wait(cook))
  var activities = List<Activity>()
  for cook in Cook.all { activities.push(waits[Int(cook)] else @take_turn(cook)) }
  for pan in Pan.all {
    :cooking(ticks) = @pans[Int(pan)] else continue
    is_burnt = ticks + 1 >= [@setup.iron, @setup.copper][Int(pan)].burns_at
    @pans[Int(pan)] = if is_burnt { :ruined } else { :cooking(ticks + 1) }
    if is_burnt {
      @move(
        @holder(pan.thing) else panic("a pan on the stove is held"),
        2,
        :pan(pan),
        :lost(:burnt),
      )
    }
  }

  for at, activity in activities {
    @ticks_waited[at] = if activity is :wait(_) { @ticks_waited[at] + 1 } else { 0 }
  }

  @tick += 1
  @join_lines()
  activities
}

table time_for(card: Card) -> [Int; 3] {
  :fetch_eggs => [2, 2, 2]
  :crack      => [2, 4, 4]
  :whisk      => [8, 8, 4]
  :wash_whisk or :wash_iron or :wash_copper or :wash_pan => [4, 2, 4]
  else        => [1, 1, 1]
}

fn Diner.take_turn(edit self, cook: Cook) -> Activity {
  at = Int(cook)
  if @at_home.has(cook) { return :home }
  card = @card(cook) else return :idle
  next = @heading(cook, card)
  if next != @spots[at] {
    @spots[at] = next
    if next is not 3 | 4 { @put_back(cook, :aisle) }
    return :walk(card)
  }

  // The card is tried on a copy, which is only kept once the cook has put in the time.
  var done = copy self
  activity = done.do_card(cook, card)
  if activity == :watch { return activity }
  @ticks_worked[at] += 1
  if activity is :shrug(_, _) or @ticks_worked[at] == time_for(card)[at] {
    self = done
    @ticks_worked[at] = 0
    @positions[at] = (@positions[at] + 1) % @plan.routines[at].size
  }

  activity
}

fn Diner.pan_of(self, cook: Cook, will_do: fn(Pan, PanState) -> Bool) -> Pan? {
  if @holder(:iron) == cook and will_do(:iron, @pans[0]) { return Pan.iron }
  if @holder(:copper) == cook and will_do(:copper, @pans[1]) { return Pan.copper }
  none
}

fn Diner.do_card(edit self, cook: Cook, card: Card) -> Activity {
  is_shared = @setup.eggs is :shared(_)
  match card {
    :fetch_whisk | :fetch_iron | :fetch_copper | :fetch_any_pan => {}
    :fetch_eggs => {
      if @count_for(cook, :fridge) < 2 {
        return :shrug(card, if is_shared { :fridge_empty } else { :carton_empty })
      }

      @move(
        cook,
        2,
        :fridge,
        if @count(:hands(cook)) == 4 { :lost(:dropped) } else { :hands(cook) },
      )
    }
    :crack => {
      if @count(:hands(cook)) == 0 { return :shrug(card, :no_eggs) }
      @move(
        cook,
        2,
        :hands(cook),
        if @count_for(cook, :bowl) == @setup.bowl_size { :lost(:spilled) } else { :bowl },
      )
    }
    :whisk => {
      if @holder(:whisk) != cook { return :shrug(card, :no_whisk) }
      if @count_for(cook, :bowl) == 0 {
        return :shrug(card, if is_shared { :bowl_empty } else { :own_bowl_empty })
      }

      @move(
        cook,
        @count_for(cook, :bowl),
        :bowl,
        if @is_whisk_dirty { :lost(:tainted) } else { :jug },
      )
      @is_whisk_dirty = true
    }
    :cook => {
      clean = @pan_of(cook, (_, state) => state == :clean)
      pan = clean
        else @pan_of(cook, (_, state) => state == :dirty)
        else return :shrug(card, :no_pan)
      if @count_for(cook, :jug) == 0 {
        return :shrug(card, if is_shared { :jug_empty } else { :own_jug_empty })
      }

      @move(cook, 2, :jug, if clean is none { :lost(:stuck) } else { :pan(pan) })
      @pans[Int(pan)] = if clean is none { :ruined } else { :cooking(0) }
    }
    :serve => {
      if @count(:plate) == 80 { return :shrug(card, :order_filled) }
      sets_at = [@setup.iron.sets_at, @setup.copper.sets_at]
      ready = @pan_of(cook, (pan, state) => state is :cooking(ticks) and ticks >= sets_at[Int(pan)])
      if ready is none and @pan_of(cook, (_, state) => state is :cooking(_)) is not none {
        return :watch
      }

      is_copper_nearer_to_burning = @holder(:copper) == cook
        and @pans is [:cooking(iron), :cooking(copper)]
        and copper >= sets_at[1]
        and @setup.copper.burns_at - copper < @setup.iron.burns_at - iron
      pan = (if is_copper_nearer_to_burning { some(Pan.copper) } else { ready })
        else @pan_of(cook, (_, state) => state == :ruined)
        else return :shrug(card, :nothing_cooking)
      @move(cook, @count(:pan(pan)), :pan(pan), :plate)
      @pans[Int(pan)] = :dirty
    }
    :wash_whisk => {
      if @holder(:whisk) != cook { return :shrug(card, :nothing_to_wash) }
      @is_whisk_dirty = false
      @put_back(cook, :whisk)
    }
    :wash_iron | :wash_copper | :wash_pan => {
      (pan, thing) = if card == :wash_iron or (card == :wash_pan and @holder(:iron) == cook) {
        (Pan.iron, Thing.iron)
      } else {
        (Pan.copper, Thing.copper)
      }

      if @holder(thing) != cook { return :shrug(card, :nothing_to_wash) }
      @move(cook, @count(:pan(pan)), :pan(pan), :lost(:rinsed))
      @pans[Int(pan)] = :clean
      @put_back(cook, thing)
    }
    :go_home => {
      if @count_for(cook, :fridge) > 0 { return :work(card) }
      if [Thing.iron, Thing.copper, Thing.whisk].any(utensil => @holder(utensil) == cook) {
        return :shrug(card, :washing_up_left)
      }

      @at_home.push(cook)
    }
  }

  :work(card)
}

fn tally(eggs: [Egg]) -> Ledger {
  Ledger {
    unused: eggs.count(egg => egg.place == :fridge),
    in_progress: eggs.count(egg => egg.place is :hands(_) | :bowl | :jug | :pan(_)),
    served: eggs.count(egg => egg.place == :plate),
    spoiled: eggs.count(egg => egg.place is :lost(_)),
  }
}

fn Diner.ending(self) -> Ending? {
  if @count(:plate) == 80 { return :fed }
  at_work = Cook.all.filter(cook => @card(cook) is not none)
  if at_work.is_empty() and not @at_home.is_empty() { return :gone_home }
  if at_work.all(cook => @ticks_waited[Int(cook)] >= 20 and @wait(cook) is not none) {
    return :standstill
  }

  if @eggs.all(egg => egg.place is :plate | :lost(_)) { return :out_of_eggs }
  if @tick == @setup.minutes_to_noon * 10 { return :noon }
  none
}

fn expect_agreement(setup: Setup, plan: Plan) {
  service = run(setup, plan)
  eggs = match setup.eggs {
    :shared(count) => List.filled(count, Egg { owner: none, place: :fridge })
    :apiece(count) => Cook.all.flat_map(owner => List.filled(count, Egg { owner, place: :fridge }))
  }

  var diner = Diner { setup, plan, eggs }
  diner.join_lines()
  for tick, frame in service.frames {
    (kitchen, food) = (frame.kitchen, frame.kitchen.food)
    expect food.ledger() == tally(diner.eggs)
    for cook in Cook.all {
      supply = food.supply_for(cook)
      expect (supply.in_bowl, supply.in_jug)
        == (diner.count_for(cook, :bowl), diner.count_for(cook, :jug))
      if setup.eggs is :apiece(_) {
        expect food.ledger_of(cook) == tally(diner.eggs.filter(egg => egg.owner == cook))
      }
    }

    for mishap in Mishap.all { expect food.lost_to(mishap) == diner.count(:lost(mishap)) }
    for pan in Pan.all { expect food.pan(pan) == diner.pans[Int(pan)] }
    for thing in Thing.all { expect kitchen.custody.holder(thing) == diner.holder(thing) }
    for cook in Cook.all { expect kitchen.worker(cook).spot == diner.spots[Int(cook)] }
    for cook in Cook.all { expect kitchen.is_home(cook) == diner.at_home.has(cook) }
    named = circle.find(kitchen.custody).map(holdup => holdup.cook)
    expect named.sorted_by(cook => Int(cook)) == diner.circle()
    if tick == service.score.ticks {
      expect diner.ending() == service.ending
    } else {
      expect diner.ending() is none
      expect frame.activities[..] == diner.pass_tick()[..]
    }
  }
}

const codes = [
  "eewkkbW-iosI-cosC", "eioksI-cosC-ewkbW", "ek-cosC-wibosIW", "eewkkbW-icoossIC-ek",
  "ekcwbosWC-ewkbiWosI-icoossIC", "iosIewkbW-ewkbWcosC-ek", "iosI-ewkbW-ecoksC",
  "eeewkbkbW-ioososI-coC", "eewkkbW-ios-cosC", "--", "wbW-ciooWssCI-ek", "ewkbW--icoobokssIC",
  "eewkkbW-icobobbssIC-", "eewkkbW-ciooPsPP-cosP", "ewkbW-posP-posP", "icIC-pP-eiI",
  "ewkpbosWP-epwkbosWP-epwkbosWP", "eewkkbWposPposP-cposP-pwWicPP",
  "epoksPwbW-ecwokbsCW-eewkkbWposPposP", "heecwkkbosCWiosI-ecwkbosCW-heecwkkbosCWiosI",
  "hek-cosC-wbW", "he-h-", "he-wi-iw", "eewkkbhW-iohsIh-hcosC", "ihe-ei-wheWh",
]

test "whole mornings agree with a plain diner" {
  set_time_limit(120s)
  expect_agreement(Day.all[each(0..Day.all.size)].setup(), plan_of(codes[each(0..codes.size)]))
}

test "those mornings end in every way, and spoil eggs in every way" {
  services = Day.all.flat_map(day => codes.map(code => run(day.setup(), plan_of(code))))
  for ending in Ending.all { expect services.any(service => service.ending == ending) }
  for mishap in Mishap.all {
    expect services.any(it => it.frames[it.score.ticks].kitchen.food.lost_to(mishap) > 0)
  }
}

type Start = Int where 0 <= it < codes.size
type Edit = add(Cook, Card, at: u8) | remove(Cook, at: u8)
type Eggs = Int where 0 <= it <= 30

// Routines that are wholly random seldom cook anything, so these start from ones that do.
test "edited routines in any kitchen agree with a plain diner" (
  start: Start,
  edits: List<Edit>,
  day: Day,
  sink: Spot,
  hook: Spot,
  eggs: Eggs,
) {
  set_time_limit(120s)
  var plan = plan_of(codes[start])
  for change in edits {
    match change {
      :add(cook, card, at) => {
        edit routine = plan.routines[Int(cook)]
        routine.insert(Int(at) % (routine.size + 1), card)
      }
      :remove(cook, at) => {
        edit routine = plan.routines[Int(cook)]
        if not routine.is_empty() { _ = routine.remove(Int(at) % routine.size) }
      }
    }
  }

  stocks: List<Stock> = [:shared(eggs), :apiece(eggs)]
  for stock in stocks {
    expect_agreement(Setup { ..day.setup(), minutes_to_noon: 25, sink, hook, eggs: stock }, plan)
  }
}
