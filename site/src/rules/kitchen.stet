// The whole kitchen at one moment, and how it gets to the next.
import ./cards { Card, Plan, ticks_for }
import ./circle { Link, is_deadlocked, link_from }
import ./crew { Cook, Need, PerCook, Thing }
import ./custody { Custody }
import ./deadlock { circles_last }
import ./food { Food, Pan, eggs_per_omelet }
import ./job { Excuse, Job, read_card }
import ./laws {
  follows_routine, gives_up, has_burnt, has_eggs_for, has_set, holds_both_pans, holds_nothing,
  leaves_by_the_card, is_due_to_burn, is_equipped, is_turned_out, is_work_of_cooks, keeps_own_eggs,
  passes_over, serves_out_of_turn, shows_real_waits, takes_off,
}
import ./setup { Setup, Spot, is_in_aisle, omelets_ordered, starting_spot }

type Count = Int where it >= 0

// `progress` counts the ticks of work that have gone into the current card.
pub data Worker {
  spot: Spot = starting_spot,
  cards_done: Count = 0,
  progress: Count = 0,
  is_home: Bool = false,
}

// What a cook spent one tick on.
pub type Activity = idle | home | walk(Card) | work(Card) | watch | shrug(Card, Excuse) | wait(Link)

pub type Kitchen {
  pub readonly tick: Count,
  pub readonly custody: Custody,
  pub readonly food: Food,
  workers: PerCook<Worker>,
}
  // A cook who's in the aisle holds it, so two are never there at once.
  claim every cook: Cook {
    if is_in_aisle(@worker(cook).spot) { @custody.holder(:aisle) == cook }
  }
  claim every cook: Cook {
    if @custody.wait_of(cook) is some(wait) { 0 <= wait.since <= @tick }
  }
  // An omelet is in the pan of the cook who poured it, so nobody serves or rinses away another's.
  claim every pan: Pan {
    if @food.pan(pan) is :cooking(_) { @custody.holder(pan.thing) == @food.pourer(pan) }
  }
  // Nobody is at home while the fridge has eggs for them. Nor does anyone there hold a thing, or
  // wait for one, so nobody at work can be left waiting on them.
  claim every cook: Cook {
    if @is_home(cook) {
      not has_eggs_for(cook, @food)
        and holds_nothing(cook, @custody)
        and @custody.wait_of(cook) is none
    }
  }

pub fn Kitchen.new(setup: Setup, plan: Plan) -> Kitchen {
  claim result.tick == 0
    and result.food.stock == setup.eggs
    and result.food.ledger().unused == setup.eggs.total()
    and result.is_shared_out(setup, plan)
  claim every cook: Cook {
    result.worker(cook).cards_done == 0
      and result.worker(cook).progress == 0
      and not result.is_home(cook)
  }

  claim every thing: Thing {
    result.custody.went_to_first_in_line(thing, Custody(), result.needs(setup, plan))
  }

  claim every thing: Thing {
    if result.custody.holder(thing) is some(cook) { result.calls_for(cook, thing, setup, plan) }
  }

  claim every cook: Cook { not holds_both_pans(cook, result.custody) }

  workers = [Worker {}, Worker {}, Worker {}]
  var kitchen = Kitchen { tick: 0, custody: Custody(), food: Food(setup.eggs), workers }
  kitchen.custody.share_out(kitchen.needs(setup, plan), 0)
  kitchen
}

pub fn Kitchen.worker(self, cook: Cook) -> Worker { @workers[Int(cook)] }

pub fn Kitchen.is_home(self, cook: Cook) -> Bool { @worker(cook).is_home }

// Where the cook is in their routine, which starts again after its last card until they go home.
pub fn Kitchen.card_index(self, cook: Cook, plan: Plan) -> Int? {
  size = plan.routine(cook).size
  if size == 0 or @is_home(cook) { none } else { @worker(cook).cards_done % size }
}

fn Kitchen.card(self, cook: Cook, plan: Plan) -> Card? {
  plan.routine(cook)[try @card_index(cook, plan)]
}

// What the cook's next move takes: the aisle for a step in it, or what they've come to fetch.
spec fn Kitchen.called_for(self, cook: Cook, setup: Setup, plan: Plan) -> Need? {
  card = try @card(cook, plan)
  (here, goal) = (@worker(cook).spot, setup.spot(card.station))
  if here == goal { return card.takes }
  if is_in_aisle(if here < goal { here + 1 } else { here - 1 }) { Need.the(:aisle) } else { none }
}

pub spec fn Kitchen.calls_for(self, cook: Cook, thing: Thing, setup: Setup, plan: Plan) -> Bool {
  @called_for(cook, setup, plan) is some(need) and need.is_met_by(thing)
}

// This is how things stand between ticks. A cook waits just when their next move calls for
// something that they don't hold, and then other cooks have all that would do.
pub spec fn Kitchen.is_shared_out(self, setup: Setup, plan: Plan) -> Bool {
  every cook: Cook {
    if @may_move(cook, setup, plan) {
      @custody.wait_of(cook) is none
    } else {
      @custody.wait_of(cook)?.need == @called_for(cook, setup, plan) and @custody.is_blocked(cook)
    }
  }
}

// No count is about to overflow.
pub spec fn Kitchen.has_room_to_count(self) -> Bool {
  @tick < Int.max_value() and every cook: Cook {
    max(@worker(cook).cards_done, @worker(cook).progress) <= @tick
  }
}

pub spec fn Kitchen.is_at_work(self, cook: Cook, plan: Plan) -> Bool {
  not plan.routine(cook).is_empty() and not @is_home(cook)
}

// Everyone is waiting for something that's held, has no cards or has gone home.
pub spec fn Kitchen.is_stuck(self, plan: Plan) -> Bool {
  every cook: Cook { @custody.is_blocked(cook) or not @is_at_work(cook, plan) }
}

// The kitchen a tick later, and what each cook did in between.
pub fn Kitchen.advanced(self, setup: Setup, plan: Plan) -> (Kitchen, PerCook<Activity>) {
  proved require @is_shared_out(setup, plan) and @has_room_to_count()
  claim never panics

  var later = copy self
  activities = later.advance(setup, plan)
  (later, activities)
}

// Runs the kitchen for one tick, and returns what each cook did in it.
pub fn Kitchen.advance(edit self, setup: Setup, plan: Plan) -> PerCook<Activity> {
  proved require @is_shared_out(setup, plan) and @has_room_to_count()
  claim never panics
  spec before = old @custody
  claim @tick == old @tick + 1 and @food.stock == old @food.stock
  claim @is_shared_out(setup, plan)

  // What's reported is what happened. The waits are the real ones, and the rest is by the cards.
  claim shows_real_waits(result, before)
  claim every cook: Cook {
    follows_routine(cook, result[Int(cook)], old @worker(cook), @worker(cook), setup, plan)
  }

  // A cook goes home when their card lets them, and then stays there and does nothing.
  claim every cook: Cook {
    leaves_by_the_card(cook, result[Int(cook)], before, old @food, @is_home(cook))
  }

  claim every cook: Cook {
    if old @is_home(cook) {
      result[Int(cook)] == :home and @worker(cook) == old @worker(cook)
    }
  }

  // Looking in while the fridge has eggs for them is no shrug.
  claim every cook: Cook {
    if result[Int(cook)] is :shrug(:go_home, _) { not has_eggs_for(cook, @food) }
  }

  // Nobody uses a utensil that isn't theirs, or is handed a thing that they have no use for.
  claim every cook: Cook { is_equipped(cook, result[Int(cook)], before) }
  claim every thing: Thing {
    if @custody.holder(thing) is some(cook) and before.holder(thing) != cook {
      @calls_for(cook, thing, setup, plan)
    }
  }

  // Fetch any pan never gives a cook a second pan.
  claim every cook: Cook {
    if @card(cook, plan) == Card.fetch_any_pan and holds_both_pans(cook, @custody) {
      holds_both_pans(cook, before)
    }
  }

  // A thing stays with its holder until they give it up. Then it goes to the cook who has waited
  // longest, even if the one who gave it up wants it straight back.
  claim every thing: Thing {
    if before.holder(thing) is some(holder)
        and not gives_up(thing, before, result[Int(holder)], old @worker(holder), @worker(holder)) {
      @custody.holder(thing) == holder
    } else {
      @custody.went_to_first_in_line(thing, before, @needs(setup, plan))
    }
  }

  // A wait is timed from when it really began, and it ends only when the cook gets what they need.
  claim every cook: Cook {
    match before.wait_of(cook) {
      some(wait) => @custody.wait_of(cook) == wait
        or (@custody.wait_of(cook) is none and @custody.has(cook, wait.need))
      none => if @custody.wait_of(cook) is some(wait) { wait.since == @tick }
    }
  }

  // Nobody is left waiting for a thing that's free.
  claim every cook: Cook { @custody.wait_of(cook) is none or @custody.is_blocked(cook) }

  // Cooks who wait on each other in a circle never get out of it.
  claim every group: PerCook<Bool> {
    if is_deadlocked(before, group) { is_deadlocked(@custody, group) }
  }

  claim every group: PerCook<Bool> {
    every cook: Cook {
      if is_deadlocked(before, group) and group[Int(cook)] {
        link_from(@custody, cook) == link_from(before, cook)
      }
    }
  }

  // A standstill is for ever: nobody moves, nothing changes hands, and nothing more is served.
  claim if (old self).is_stuck(plan) {
    @is_stuck(plan)
      and @workers == old @workers
      and @custody == before
      and @food.omelets() == old @food.omelets()
  }

  // An omelet that stays on the stove keeps cooking, wherever the cooks are, until it burns.
  claim every pan: Pan {
    if old @food.pan(pan) is :cooking(earlier) and @food.pan(pan) is :cooking(later) {
      later == earlier + 1 and later < setup.heat(pan).burns_at
    }
  }

  // It burns on the very tick that its time comes, and until then only its cook can take it off.
  claim every pan: Pan {
    if old @food.pan(pan) is :cooking(earlier) and @food.pan(pan) is not :cooking(_) {
      (is_due_to_burn(pan, old @food, setup) and has_burnt(pan, old @food, @food))
        or (before.holder(pan.thing) is some(holder)
          and takes_off(pan, earlier, before, result[Int(holder)], @food.pan(pan), setup))
    }
  }

  claim @food.lost_to(:burnt)
    == old @food.lost_to(:burnt)
      + eggs_per_omelet * Pan.all.count(pan => has_burnt(pan, old @food, @food))

  // A new omelet has cooked for just the tick in which it was poured.
  claim every pan: Pan {
    if old @food.pan(pan) is not :cooking(_) and @food.pan(pan) is :cooking(ticks) { ticks == 1 }
  }

  // What the player sees is what the cook finds. An omelet is served just if it's turned out in a
  // tick that began with it on the stove, and then it was ready as that tick began.
  claim @food.omelets()
    == old @food.omelets() + Pan.all.count(pan => is_turned_out(pan, old @food, @food))
  claim every pan: Pan {
    if is_turned_out(pan, old @food, @food) { has_set(pan, old @food, setup) }
  }

  // A cook who's on a Serve card, and has an omelet ready, turns one out.
  claim every cook: Cook {
    not passes_over(cook, result[Int(cook)], before, old @food, @food, setup)
  }

  // Of two that are ready, it's the one that will burn first. So no omelet burns while its cook is
  // serving another that had time to spare.
  claim not serves_out_of_turn(before, old @food, @food, setup)
  claim every served: Pan {
    every lost: Pan {
      if is_turned_out(served, old @food, @food)
          and has_burnt(lost, old @food, @food)
          and before.holder(served.thing) == before.holder(lost.thing) {
        is_due_to_burn(served, old @food, setup)
      }
    }
  }

  // If cooks have their own eggs, none passes between them. Each cook's add up to their carton, as
  // Food claims, and nobody else's work can change what they have.
  claim if @food.stock is :apiece(_) {
    every cook: Cook { keeps_own_eggs(cook, result[Int(cook)], old @food, @food) }
  }

  claim @food.comes_after(old @food)
  claim if old @food.omelets() <= omelets_ordered { @food.omelets() <= omelets_ordered }

  // The stove comes after the cooks, so that they find the pans as the frame shows them.
  activities = @take_turns(setup, plan)
  spec unheated = @food
  @food.heat(:iron, setup.iron)
  @food.heat(:copper, setup.copper)
  prove every cook: Cook {
    if has_eggs_for(cook, @food) { has_eggs_for(cook, unheated) }
  }

  @tick += 1

  // In a standstill nobody has taken a turn, so there's nothing new to share out.
  prove if (old self).is_stuck(plan) {
    (every cook: Cook {
      activities[Int(cook)] is :wait(_) | :idle | :home and @worker(cook) == old @worker(cook)
    })
      and (every thing: Thing { @custody.holder(thing) == before.holder(thing) })
      and @food.omelets() == old @food.omelets()
  }

  // A cook who's waiting has put nothing back.
  spec unshared = @custody
  prove every thing: Thing {
    if before.holder(thing) is some(holder) and before.wait_of(holder) is not none {
      unshared.holder(thing) == holder
    }
  }

  prove every thing: Thing {
    unshared.holder(thing) is none or unshared.holder(thing) == before.holder(thing)
  }

  prove every cook: Cook {
    if before.wait_of(cook) is some(wait) { (old self).called_for(cook, setup, plan) == wait.need }
  }

  prove every cook: Cook {
    if before.wait_of(cook) is some(wait) { @called_for(cook, setup, plan) == wait.need }
  }

  needs = @needs(setup, plan)
  prove every cook: Cook {
    if @is_home(cook) {
      needs[Int(cook)] is none and unshared.wait_of(cook) is none and holds_nothing(cook, unshared)
    }
  }

  @custody.share_out(needs, @tick)
  prove @needs(setup, plan) == needs
  prove every cook: Cook {
    if @card(cook, plan) == Card.fetch_any_pan {
      (unshared.wait_of(cook)?.need else needs[Int(cook)]) is none | some(:any_pan | :the(:aisle))
    }
  }

  prove every thing: Thing {
    if unshared.holder(thing) is none { @custody.went_to_first_in_line(thing, unshared, needs) }
  }

  proof circles_last(before, @custody)
  prove if (old self).is_stuck(plan) {
    every cook: Cook { @custody.wait_of(cook) == before.wait_of(cook) }
  }

  activities
}

fn Kitchen.take_turns(edit self, setup: Setup, plan: Plan) -> PerCook<Activity> {
  proved require @is_shared_out(setup, plan) and @has_room_to_count()
  claim never panics
  spec before = old @custody
  claim @tick == old @tick and @food.stock == old @food.stock
  claim shows_real_waits(result, before)
  claim every cook: Cook { @custody.wait_of(cook) == before.wait_of(cook) }
  claim every cook: Cook {
    follows_routine(cook, result[Int(cook)], old @worker(cook), @worker(cook), setup, plan)
  }

  claim every thing: Thing {
    if before.holder(thing) is some(holder)
        and gives_up(thing, before, result[Int(holder)], old @worker(holder), @worker(holder)) {
      @custody.holder(thing) is none
    } else {
      @custody.holder(thing) == before.holder(thing)
    }
  }

  claim every cook: Cook {
    leaves_by_the_card(cook, result[Int(cook)], before, old @food, @is_home(cook))
  }

  claim every cook: Cook {
    if result[Int(cook)] is :shrug(:go_home, _) { not has_eggs_for(cook, @food) }
  }

  claim every cook: Cook { is_equipped(cook, result[Int(cook)], before) }
  claim every pan: Pan {
    if @food.pan(pan) is :cooking(_) {
      old @food.pan(pan) == :clean or old @food.pan(pan) == @food.pan(pan)
    }
  }

  claim every pan: Pan {
    if old @food.pan(pan) is :cooking(ticks) and @food.pan(pan) is not :cooking(_) {
      before.holder(pan.thing) is some(holder)
        and takes_off(pan, ticks, before, result[Int(holder)], @food.pan(pan), setup)
    }
  }

  claim if @food.stock is :apiece(_) {
    every cook: Cook { keeps_own_eggs(cook, result[Int(cook)], old @food, @food) }
  }

  claim is_work_of_cooks(old @food, @food)
  claim every cook: Cook {
    not passes_over(cook, result[Int(cook)], before, old @food, @food, setup)
  }

  claim not serves_out_of_turn(before, old @food, @food, setup)

  // What's put back during the tick isn't handed out until its end, so go by how it began.
  at_start = copy @custody
  dot = @wait_or_act(:dot, at_start, setup, plan)
  prove leaves_by_the_card(:dot, dot, before, old @food, @is_home(:dot))
  gus = @wait_or_act(:gus, at_start, setup, plan)
  prove leaves_by_the_card(:gus, gus, before, old @food, @is_home(:gus))
  mei = @wait_or_act(:mei, at_start, setup, plan)
  prove leaves_by_the_card(:mei, mei, before, old @food, @is_home(:mei))
  prove @food.comes_after(old @food)
  [dot, gus, mei]
}

fn Kitchen.needs(self, setup: Setup, plan: Plan) -> PerCook<Need?> {
  [@need(:dot, setup, plan), @need(:gus, setup, plan), @need(:mei, setup, plan)]
}

// What the cook has to hold before their next move.
fn Kitchen.need(self, cook: Cook, setup: Setup, plan: Plan) -> Need? {
  claim result == @called_for(cook, setup, plan)

  card = try @card(cook, plan)
  next = @next_spot(cook, card, setup) else return card.takes
  if is_in_aisle(next) { Need.the(:aisle) } else { none }
}

// Returns none if the cook is already at the card's station.
fn Kitchen.next_spot(self, cook: Cook, card: Card, setup: Setup) -> Spot? {
  (here, goal) = (@worker(cook).spot, setup.spot(card.station))
  if here < goal { here + 1 } else if here > goal { here - 1 } else { none }
}

fn Kitchen.wait_or_act(
  edit self,
  cook: Cook,
  at_start: Custody,
  setup: Setup,
  plan: Plan,
) -> Activity {
  proved require if not at_start.is_blocked(cook) {
    @may_move(cook, setup, plan) and @custody.wait_of(cook) is none
  }

  proved require max(@worker(cook).cards_done, @worker(cook).progress) < Int.max_value()
  claim never panics

  if link_from(at_start, cook) is some(link) { :wait(link) } else { @act(cook, setup, plan) }
}

spec fn Kitchen.may_move(self, cook: Cook, setup: Setup, plan: Plan) -> Bool {
  if @called_for(cook, setup, plan) is some(need) { @custody.has(cook, need) }
}

fn Kitchen.act(edit self, cook: Cook, setup: Setup, plan: Plan) -> Activity {
  proved require @may_move(cook, setup, plan) and @custody.wait_of(cook) is none
  proved require max(@worker(cook).cards_done, @worker(cook).progress) < Int.max_value()
  claim never panics
  spec before = old @custody
  claim @tick == old @tick and @food.stock == old @food.stock
  claim every other: Cook { @custody.wait_of(other) == before.wait_of(other) }

  claim every other: Cook {
    if other != cook { @worker(other) == old @worker(other) }
  }

  claim result is not :wait(_)
  claim follows_routine(cook, result, old @worker(cook), @worker(cook), setup, plan)
  claim is_equipped(cook, result, before)
  claim every other: Cook {
    if has_eggs_for(other, @food) { has_eggs_for(other, old @food) }
  }

  claim leaves_by_the_card(cook, result, before, old @food, @is_home(cook))

  // It goes by the fridge as the cook finds it, after their seniors have had their turns.
  claim if @is_home(cook) or result is :shrug(:go_home, _) { not has_eggs_for(cook, old @food) }

  // All that a cook can do to the custody of things is to put back their own.
  claim every thing: Thing {
    if before.holder(thing) == cook
        and gives_up(thing, before, result, old @worker(cook), @worker(cook)) {
      @custody.holder(thing) is none
    } else {
      @custody.holder(thing) == before.holder(thing)
    }
  }

  // A cook can take their own omelet off the heat, but can't hurry it or touch another's.
  claim every pan: Pan {
    if @food.pan(pan) != old @food.pan(pan) {
      before.holder(pan.thing) == cook
        and (old @food.pan(pan) == :clean or @food.pan(pan) is not :cooking(_))
    }
  }

  claim every pan: Pan {
    if old @food.pan(pan) is :cooking(ticks) and @food.pan(pan) is not :cooking(_) {
      takes_off(pan, ticks, before, result, @food.pan(pan), setup)
    }
  }

  claim if @food.stock is :apiece(_) {
    every other: Cook {
      keeps_own_eggs(other, if other == cook { result } else { :idle }, old @food, @food)
    }
  }

  claim is_work_of_cooks(old @food, @food)
  claim not passes_over(cook, result, before, old @food, @food, setup)
  claim not serves_out_of_turn(before, old @food, @food, setup)

  if @is_home(cook) { return :home }
  card = @card(cook, plan) else return :idle
  if @next_spot(cook, card, setup) is some(next) {
    @step(cook, next)
    return :walk(card)
  }

  match read_card(card, cook, @custody, @food, setup) {
    :watch => :watch
    :shrug(excuse) => {
      @turn_card(cook)
      :shrug(card, excuse)
    }
    :work(job) => {
      @workers[Int(cook)].progress += 1
      if @worker(cook).progress >= ticks_for(card, cook) {
        @finish(cook, job, setup)
        @turn_card(cook)
      }

      :work(card)
    }
  }
}

fn Kitchen.step(edit self, cook: Cook, next: Spot) {
  proved require not is_in_aisle(next) or @custody.holder(:aisle) == cook

  @workers[Int(cook)].spot = next
  if not is_in_aisle(next) { @custody.put_back(cook, :aisle) }
}

fn Kitchen.turn_card(edit self, cook: Cook) {
  edit worker = @workers[Int(cook)]
  worker.cards_done += 1
  worker.progress = 0
}

fn Kitchen.finish(edit self, cook: Cook, job: Job, setup: Setup) {
  proved require if job is :pour(pan) | :wash_pan(pan) { @custody.holder(pan.thing) == cook }
  proved require if job == :go_home {
    not has_eggs_for(cook, @food)
      and holds_nothing(cook, @custody)
      and @custody.wait_of(cook) is none
  }

  claim @food.omelets()
    == old @food.omelets() + Pan.all.count(pan => is_turned_out(pan, old @food, @food))

  match job {
    :fetch_eggs => @food.fetch(cook)
    // The utensil became the cook's when it was handed out, before this tick.
    :pick_up => {}
    :crack => @food.crack(cook, setup.bowl_size)
    :whisk => @food.whisk(cook)
    :pour(pan) => @food.pour(cook, pan)
    :empty_pan(pan) => @food.empty_pan(pan)
    :wash_pan(pan) => {
      @food.wash_pan(pan)
      @custody.put_back(cook, pan.thing)
    }
    :wash_whisk => {
      @food.wash_whisk()
      @custody.put_back(cook, :whisk)
    }
    :look_in => {}
    :go_home => @workers[Int(cook)].is_home = true
  }
}
