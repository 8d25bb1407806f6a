// The whole kitchen at one moment, and how it gets to the next.
import ./cards { Card, Plan, ticks_for }
import ./circle { Holdup, holdup_of }
import ./crew { Cook, Need, PerCook, Thing }
import ./custody { Custody }
import ./deadlock
import ./food { Food, Pan }
import ./job { Excuse, Job, is_asked_for, read_card }
import ./laws {
  follows_routine, gives_up, has_eggs_for, holds_both_pans, holds_nothing, leaves_by_the_card,
  is_equipped, is_turned_out, is_work_of_cooks, keeps_own_eggs, passes_over, serves_out_of_turn,
  shows_real_waits, takes_off,
}
import ./setup { Setup, Spot, is_in_aisle, omelets_ordered, starting_spot }

type Count = Int where it >= 0

// `ticks_worked` only counts those that have gone into the current card.
pub data Worker {
  spot: Spot = starting_spot,
  cards_done: Count = 0,
  ticks_worked: Count = 0,
  is_home: Bool = false,
}

// What a cook spent one tick on.
pub type Activity =
  | idle
  | home
  | walk(Card)
  | work(Card)
  | watch
  | shrug(Card, Excuse)
  | wait(Holdup)

pub type Kitchen {
  pub readonly tick: Count,
  pub readonly custody: Custody,
  pub readonly food: Food,
  workers: PerCook<Worker>,
}
  // A cook who's in the aisle holds it, so two are never there at once.
  claim every cook: Cook {
    if is_in_aisle(@worker(cook).spot) { @custody.holder(:aisle) == cook }
  }
  claim every cook: Cook {
    if @custody.wait_of(cook) is some(wait) { 0 <= wait.since <= @tick }
  }
  // An omelet is in the pan of the cook who poured it, so nobody serves or rinses away another's.
  claim every pan: Pan {
    if @food.pan(pan) is :cooking(_) { @custody.holder(pan.thing) == @food.pourer(pan) }
  }
  // Nobody is at home while the fridge has eggs for them. Nor does anyone there hold a thing, or
  // wait for one, so nobody at work can be left waiting on them.
  claim every cook: Cook {
    if @is_home(cook) {
      not has_eggs_for(cook, @food)
        and holds_nothing(cook, @custody)
        and @custody.wait_of(cook) is none
    }
  }

pub fn Kitchen.new(setup: Setup, plan: Plan) -> Kitchen {
  claim result.tick == 0
    and result.food.stock == setup.eggs
    and result.food.ledger().unused == setup.eggs.total()
    and result.is_shared_out(setup, plan)
  claim every cook: Cook {
    result.worker(cook).cards_done == 0
      and result.worker(cook).ticks_worked == 0
      and not result.is_home(cook)
  }

  claim every thing: Thing {
    result.custody.went_to_first_in_line(thing, Custody(), result.needs(setup, plan))
  }

  claim every thing: Thing {
    if result.custody.holder(thing) is some(cook) { result.calls_for(cook, thing, setup, plan) }
  }

  claim every cook: Cook { not holds_both_pans(cook, result.custody) }

  workers = [Worker {}, Worker {}, Worker {}]
  var kitchen = Kitchen { tick: 0, custody: Custody(), food: Food(setup.eggs), workers }
  kitchen.custody.share_out(kitchen.needs(setup, plan), 0)
  kitchen
}

pub fn Kitchen.worker(self, cook: Cook) -> Worker { @workers[Int(cook)] }

pub fn Kitchen.is_home(self, cook: Cook) -> Bool { @worker(cook).is_home }

// Where the cook is in their routine, which starts again after its last card until they go home.
pub fn Kitchen.card_index(self, cook: Cook, plan: Plan) -> Int? {
  size = plan.routine(cook).size
  if size == 0 or @is_home(cook) { none } else { @worker(cook).cards_done % size }
}

pub fn Kitchen.card(self, cook: Cook, plan: Plan) -> Card? {
  plan.routine(cook)[try @card_index(cook, plan)]
}

// What the cook's next move takes: the aisle for a step in it, or what they've come to fetch.
spec fn Kitchen.called_for(self, cook: Cook, setup: Setup, plan: Plan) -> Need? {
  card = try @card(cook, plan)
  (here, goal) = (@worker(cook).spot, setup.spot(card.station))
  if here == goal { return card.takes }
  if is_in_aisle(if here < goal { here + 1 } else { here - 1 }) { Need.the(:aisle) } else { none }
}

pub spec fn Kitchen.calls_for(self, cook: Cook, thing: Thing, setup: Setup, plan: Plan) -> Bool {
  @called_for(cook, setup, plan) is some(need) and need.is_met_by(thing)
}

// This is how things stand between ticks. A cook waits just when their next move calls for
// something that they don't hold, and then other cooks have all that would do.
pub spec fn Kitchen.is_shared_out(self, setup: Setup, plan: Plan) -> Bool {
  every cook: Cook {
    if @may_move(cook, setup, plan) {
      @custody.wait_of(cook) is none
    } else {
      @custody.wait_of(cook)?.need == @called_for(cook, setup, plan) and @custody.is_blocked(cook)
    }
  }
}

// No count is about to overflow.
pub spec fn Kitchen.has_room_to_count(self) -> Bool {
  @tick < Int.max_value() and every cook: Cook {
    max(@worker(cook).cards_done, @worker(cook).ticks_worked) <= @tick
  }
}

pub spec fn Kitchen.is_at_work(self, cook: Cook, plan: Plan) -> Bool {
  not plan.routine(cook).is_empty() and not @is_home(cook)
}

// Everyone is waiting for something that's held, has no cards or has gone home.
pub spec fn Kitchen.is_stuck(self, plan: Plan) -> Bool {
  every cook: Cook { @custody.is_blocked(cook) or not @is_at_work(cook, plan) }
}

// The kitchen a tick later, and what each cook did in between.
pub fn Kitchen.advanced(self, setup: Setup, plan: Plan) -> (Kitchen, PerCook<Activity>) {
  proved require @is_shared_out(setup, plan) and @has_room_to_count()
  claim never panics

  var later = copy self
  activities = later.advance(setup, plan)
  (later, activities)
}

// Runs the kitchen for one tick, and returns what each cook did in it. Each law is spelled out in
// laws.stet, in this order.
pub fn Kitchen.advance(edit self, setup: Setup, plan: Plan) -> PerCook<Activity> {
  proved require @is_shared_out(setup, plan) and @has_room_to_count()
  claim never panics
  spec before = old self
  claim @tick == before.tick + 1

  // The cooks.
  claim shows_real_waits(result, before.custody)
  claim laws.all_follow_routines(result, before, self, setup, plan)
  claim laws.all_are_equipped(result, before.custody)

  // Going home.
  claim laws.all_leave_by_the_card(result, before, self)
  claim laws.nobody_comes_back(result, before, self)
  claim laws.looking_in_is_no_shrug(result, @food)

  // Who holds what, and who waits for it.
  claim @is_shared_out(setup, plan)
  claim laws.things_go_only_where_needed(before, self, setup, plan)
  claim laws.any_pan_is_never_a_second(before, self, plan)
  claim laws.things_pass_in_turn(result, before, self, @needs(setup, plan))
  claim laws.waits_are_timed_truly(before, self)
  claim laws.circles_last(before.custody, @custody)
  claim laws.standstills_last(before, self, plan)

  // The stove.
  claim laws.omelets_keep_cooking(before.food, @food, setup)
  claim laws.omelets_burn_on_time(result, before, self, setup)
  claim laws.only_ready_omelets_are_served(before.food, @food, setup)
  claim laws.nobody_passes_over_an_omelet(result, before, self, setup)
  claim not serves_out_of_turn(before.custody, before.food, @food, setup)
  claim laws.none_burns_for_one_that_could_wait(before, self, setup)

  // The eggs.
  claim @food.comes_after(before.food)
  claim laws.all_keep_own_eggs(result, before.food, @food)
  claim if before.food.omelets() <= omelets_ordered { @food.omelets() <= omelets_ordered }

  // The stove comes after the cooks, so that they find the pans as the frame shows them.
  activities = @take_turns(setup, plan)
  @food.heat(:iron, setup.iron)
  @food.heat(:copper, setup.copper)
  @tick += 1
  @share_out(setup, plan)

  // Those who were waiting have put nothing back, so no circle has opened.
  proof deadlock.nobody_frees_a_circle(before.custody, @custody)
  activities
}

// Hands out what's free to those who need it next, and has the rest of them wait.
fn Kitchen.share_out(edit self, setup: Setup, plan: Plan) {
  // Whoever is waiting began in an earlier tick, and still needs the same thing.
  proved require every cook: Cook {
    if @custody.wait_of(cook) is some(wait) {
      wait.since < @tick and @called_for(cook, setup, plan) == wait.need
    }
  }

  claim never panics
  spec before = old self
  claim @tick == before.tick and @food == before.food and @workers == before.workers
  claim @is_shared_out(setup, plan)
  claim laws.things_go_only_where_needed(before, self, setup, plan)
  claim laws.any_pan_is_never_a_second(before, self, plan)
  claim laws.waits_are_timed_truly(before, self)
  claim every thing: Thing {
    if before.custody.holder(thing) is some(holder) {
      @custody.holder(thing) == holder
    } else {
      @custody.went_to_first_in_line(thing, before.custody, @needs(setup, plan))
    }
  }

  needs = @needs(setup, plan)

  // A cook at home asks for nothing, so they'll still hold nothing and wait for nothing.
  prove every cook: Cook {
    if @is_home(cook) { needs[Int(cook)] is none }
  }

  @custody.share_out(needs, @tick)

  // A cook on Fetch any pan never asked for a pan by name, which is the only way to get a second.
  prove every cook: Cook {
    if @card(cook, plan) == Card.fetch_any_pan {
      (before.custody.wait_of(cook)?.need else needs[Int(cook)]) is none
        | some(:any_pan | :the(:aisle))
    }
  }
}

fn Kitchen.take_turns(edit self, setup: Setup, plan: Plan) -> PerCook<Activity> {
  proved require @is_shared_out(setup, plan) and @has_room_to_count()
  claim never panics
  spec before = old @custody
  claim @tick == old @tick and @food.stock == old @food.stock
  claim shows_real_waits(result, before)
  claim laws.all_follow_routines(result, old self, self, setup, plan)
  claim laws.all_are_equipped(result, before)
  claim laws.all_leave_by_the_card(result, old self, self)
  claim laws.looking_in_is_no_shrug(result, @food)

  // Things are only put back, and nobody joins or leaves a line.
  claim every cook: Cook { @custody.wait_of(cook) == before.wait_of(cook) }
  claim every thing: Thing {
    if before.holder(thing) is some(holder)
        and gives_up(thing, before, result[Int(holder)], old @worker(holder), @worker(holder)) {
      @custody.holder(thing) is none
    } else {
      @custody.holder(thing) == before.holder(thing)
    }
  }

  // So a cook who's waiting still has all that they held, and needs what they did.
  claim every thing: Thing {
    if before.holder(thing) is some(holder) and before.wait_of(holder) is not none {
      @custody.holder(thing) == holder
    }
  }

  claim every cook: Cook {
    if before.wait_of(cook) is some(wait) { @called_for(cook, setup, plan) == wait.need }
  }

  // In a standstill nobody takes a turn.
  claim laws.standstills_last(old self, self, plan)

  // Omelets are only poured and taken off, since the stove has yet to heat them.
  claim every pan: Pan {
    if @food.pan(pan) is :cooking(_) {
      old @food.pan(pan) == :clean or old @food.pan(pan) == @food.pan(pan)
    }
  }

  claim every pan: Pan {
    if old @food.pan(pan) is :cooking(ticks) and @food.pan(pan) is not :cooking(_) {
      before.holder(pan.thing) is some(holder)
        and takes_off(pan, ticks, before, result[Int(holder)], @food.pan(pan), setup)
    }
  }

  claim laws.nobody_passes_over_an_omelet(result, old self, self, setup)
  claim not serves_out_of_turn(before, old @food, @food, setup)
  claim is_work_of_cooks(old @food, @food)
  claim laws.all_keep_own_eggs(result, old @food, @food)

  // What's put back during the tick isn't handed out until its end, so go by how it began.
  at_start = copy @custody

  // Each cook finds the fridge as their seniors left it. The steps carry that back to the tick's
  // start, which they can since no egg ever goes back in.
  dot = @wait_or_act(:dot, at_start, setup, plan)
  prove leaves_by_the_card(:dot, dot, before, old @food, @is_home(:dot))
  gus = @wait_or_act(:gus, at_start, setup, plan)
  prove leaves_by_the_card(:gus, gus, before, old @food, @is_home(:gus))
  mei = @wait_or_act(:mei, at_start, setup, plan)
  prove leaves_by_the_card(:mei, mei, before, old @food, @is_home(:mei))
  prove @food.comes_after(old @food)
  [dot, gus, mei]
}

fn Kitchen.needs(self, setup: Setup, plan: Plan) -> PerCook<Need?> {
  [@need(:dot, setup, plan), @need(:gus, setup, plan), @need(:mei, setup, plan)]
}

// What the cook has to hold before their next move.
fn Kitchen.need(self, cook: Cook, setup: Setup, plan: Plan) -> Need? {
  claim result == @called_for(cook, setup, plan)

  card = try @card(cook, plan)
  next = @next_spot(cook, card, setup) else return card.takes
  if is_in_aisle(next) { Need.the(:aisle) } else { none }
}

// Returns none if the cook is already at the card's station.
fn Kitchen.next_spot(self, cook: Cook, card: Card, setup: Setup) -> Spot? {
  (here, goal) = (@worker(cook).spot, setup.spot(card.station))
  if here < goal { here + 1 } else if here > goal { here - 1 } else { none }
}

fn Kitchen.wait_or_act(
  edit self,
  cook: Cook,
  at_start: Custody,
  setup: Setup,
  plan: Plan,
) -> Activity {
  proved require if not at_start.is_blocked(cook) {
    @may_move(cook, setup, plan) and @custody.wait_of(cook) is none
  }

  proved require max(@worker(cook).cards_done, @worker(cook).ticks_worked) < Int.max_value()
  claim never panics

  if holdup_of(at_start, cook) is some(holdup) { :wait(holdup) } else { @act(cook, setup, plan) }
}

spec fn Kitchen.may_move(self, cook: Cook, setup: Setup, plan: Plan) -> Bool {
  if @called_for(cook, setup, plan) is some(need) { @custody.has(cook, need) }
}

fn Kitchen.act(edit self, cook: Cook, setup: Setup, plan: Plan) -> Activity {
  proved require @may_move(cook, setup, plan) and @custody.wait_of(cook) is none
  proved require max(@worker(cook).cards_done, @worker(cook).ticks_worked) < Int.max_value()
  claim never panics
  spec before = old @custody
  claim @tick == old @tick and @food.stock == old @food.stock
  claim every other: Cook { @custody.wait_of(other) == before.wait_of(other) }

  claim every other: Cook {
    if other != cook { @worker(other) == old @worker(other) }
  }

  claim result is not :wait(_)
  claim follows_routine(cook, result, old @worker(cook), @worker(cook), setup, plan)
  claim is_equipped(cook, result, before)
  claim every other: Cook {
    if has_eggs_for(other, @food) { has_eggs_for(other, old @food) }
  }

  claim leaves_by_the_card(cook, result, before, old @food, @is_home(cook))

  // It goes by the fridge as the cook finds it, after their seniors have had their turns.
  claim if @is_home(cook) or result is :shrug(:go_home, _) { not has_eggs_for(cook, old @food) }

  // All that a cook can do to the custody of things is to put back their own.
  claim every thing: Thing {
    if before.holder(thing) == cook
        and gives_up(thing, before, result, old @worker(cook), @worker(cook)) {
      @custody.holder(thing) is none
    } else {
      @custody.holder(thing) == before.holder(thing)
    }
  }

  // A cook can take their own omelet off the heat, but can't hurry it or touch another's.
  claim every pan: Pan {
    if @food.pan(pan) != old @food.pan(pan) {
      before.holder(pan.thing) == cook
        and (old @food.pan(pan) == :clean or @food.pan(pan) is not :cooking(_))
    }
  }

  claim every pan: Pan {
    if old @food.pan(pan) is :cooking(ticks) and @food.pan(pan) is not :cooking(_) {
      takes_off(pan, ticks, before, result, @food.pan(pan), setup)
    }
  }

  claim if @food.stock is :apiece(_) {
    every other: Cook {
      keeps_own_eggs(other, if other == cook { result } else { :idle }, old @food, @food)
    }
  }

  claim is_work_of_cooks(old @food, @food)
  claim not passes_over(cook, result, before, old @food, @food, setup)
  claim not serves_out_of_turn(before, old @food, @food, setup)

  if @is_home(cook) { return :home }
  card = @card(cook, plan) else return :idle
  if @next_spot(cook, card, setup) is some(next) {
    @step(cook, next)
    return :walk(card)
  }

  match read_card(card, cook, @custody, @food, setup) {
    :watch => :watch
    :shrug(excuse) => {
      @turn_card(cook)
      :shrug(card, excuse)
    }
    :work(job) => {
      @workers[Int(cook)].ticks_worked += 1
      if @worker(cook).ticks_worked >= ticks_for(card, cook) {
        @finish(cook, card, job, setup)
        @turn_card(cook)
      }

      :work(card)
    }
  }
}

fn Kitchen.step(edit self, cook: Cook, next: Spot) {
  proved require not is_in_aisle(next) or @custody.holder(:aisle) == cook

  @workers[Int(cook)].spot = next
  if not is_in_aisle(next) { @custody.put_back(cook, :aisle) }
}

fn Kitchen.turn_card(edit self, cook: Cook) {
  edit worker = @workers[Int(cook)]
  worker.cards_done += 1
  worker.ticks_worked = 0
}

fn Kitchen.finish(edit self, cook: Cook, card: Card, job: Job, setup: Setup) {
  proved require is_asked_for(job, card, cook, @custody)
  proved require if job is :pour(pan) | :empty_pan(pan) | :wash_pan(pan) {
    @custody.holder(pan.thing) == cook
  }

  proved require if job == :go_home {
    not has_eggs_for(cook, @food)
      and holds_nothing(cook, @custody)
      and @custody.wait_of(cook) is none
  }

  // These let `act` be proved without going through every job again.
  claim @food.omelets()
    == old @food.omelets() + Pan.all.count(pan => is_turned_out(pan, old @food, @food))
  claim if @food.stock is :apiece(_) {
    every other: Cook {
      keeps_own_eggs(other, if other == cook { :work(card) } else { :idle }, old @food, @food)
    }
  }

  match job {
    :fetch_eggs => @food.fetch(cook)
    // The utensil became the cook's when it was handed out, before this tick.
    :pick_up => {}
    :crack => @food.crack(cook, setup.bowl_size)
    :whisk => @food.whisk(cook)
    :pour(pan) => @food.pour(cook, pan)
    :empty_pan(pan) => @food.empty_pan(pan)
    :wash_pan(pan) => {
      @food.wash_pan(pan)
      @custody.put_back(cook, pan.thing)
    }
    :wash_whisk => {
      @food.wash_whisk()
      @custody.put_back(cook, :whisk)
    }
    :look_in => {}
    :go_home => @workers[Int(cook)].is_home = true
  }
}
