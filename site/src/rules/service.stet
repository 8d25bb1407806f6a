// A whole service, from the bus's arrival to its end. Nothing in it is random, so it's worked out
// all at once, and the page plays it back.
import ./cards { Plan }
import ./circle { is_deadlocked, holdup_of }
import ./crew { Cook, PerCook, Thing }
import ./kitchen { Activity, Kitchen }
import ./laws { shows_real_waits }
import ./setup { Setup, omelets_ordered, ticks_per_minute }

// Service is called off once every cook who is still at work has waited this long.
const patience = 2 * ticks_per_minute

// The kitchen as a tick begins, and what each cook does during that tick.
pub data Frame { kitchen: Kitchen, activities: PerCook<Activity> }

pub fn Frame.activity(self, cook: Cook) -> Activity { @activities[Int(cook)] }

pub fn Frame.is_bus_fed(self) -> Bool { @kitchen.food.omelets() >= omelets_ordered }

pub type Ending = fed | gone_home | standstill | out_of_eggs | noon

pub data Score { omelets: Int, ticks: Int, cards: Int }

// There's a frame for each tick from 0 to `score.ticks`, including both.
pub data Service { frames: List<Frame>, ending: Ending, score: Score }

pub fn Service.last_kitchen(self) -> read Kitchen { @frames[@score.ticks].kitchen }

// The first tick at which the cook has gone home.
pub fn Service.home_time(self, cook: Cook) -> Int? {
  @frames.find_where(frame => frame.kitchen.is_home(cook))
}

pub fn run(setup: Setup, plan: Plan) -> Service {
  claim never panics
  claim terminates
  claim (result.ending == :fed) == (result.score.omelets >= omelets_ordered)
  claim result.score.ticks <= setup.noon()
  claim result.frames.size == result.score.ticks + 1

  // Food accounts for its stock, and this is what makes that the eggs that the day began with.
  claim every frame in result.frames { frame.kitchen.food.stock == setup.eggs }

  // The frames are the kitchen's own ticks, from its opening and with none left out. So all that's
  // claimed of `Kitchen.advance` holds from each frame to the next.
  claim result.frames[0].kitchen == Kitchen(setup, plan)
  claim every at in 0..result.score.ticks {
    leads_to(result.frames[at], result.frames[at + 1].kitchen, setup, plan)
  }

  claim every at, frame in result.frames {
    frame.kitchen.tick == at and shows_real_waits(frame.activities, frame.kitchen.custody)
  }

  // A frame shows a cook at home just when they are, and only one with the card ever is.
  claim every frame in result.frames { shows_who_is_home(frame, plan) }

  spec last = result.frames[result.score.ticks].kitchen
  claim result.score.omelets == last.food.omelets()
  claim result.score.cards == Cook.all.sum(cook => plan.routine(cook).size)

  // The ending that's given is true of the last frame, and none was true of an earlier one.
  claim has_come(result.ending, last, setup, plan)
  claim every at in 0..result.score.ticks {
    every ending: Ending { not has_come(ending, result.frames[at].kitchen, setup, plan) }
  }

  // Noon isn't blamed for a service that was lost anyway.
  claim if result.ending == :noon {
    every ending: Ending { ending == :noon or not has_come(ending, last, setup, plan) }
  }

  // If anyone has cards, a standstill has a circle in it, which `circle.find` is sure to name.
  claim if result.ending == :standstill and result.score.cards > 0 {
    is_deadlocked(last.custody, at_work(last, plan))
  }

  var kitchen = Kitchen(setup, plan), frames = List<Frame>()
  loop {
    invariant kitchen.tick == frames.size
      and kitchen.food.stock == setup.eggs
      and kitchen.is_shared_out(setup, plan)
    invariant kitchen.food.omelets() <= omelets_ordered and kitchen.tick <= setup.noon()
    invariant every thing: Thing {
      if kitchen.custody.holder(thing) is some(cook) { not plan.routine(cook).is_empty() }
    }

    invariant every cook: Cook {
      if kitchen.is_home(cook) { plan.routine(cook).has(:go_home) }
    }

    invariant every frame in frames { shows_who_is_home(frame, plan) }
    invariant every frame in frames {
      every ending: Ending { not has_come(ending, frame.kitchen, setup, plan) }
    }

    invariant Kitchen(setup, plan) == if frames.is_empty() { kitchen } else { frames[0].kitchen }
    invariant every at, frame in frames {
      leads_to(
        frame,
        if at + 1 < frames.size { frames[at + 1].kitchen } else { kitchen },
        setup,
        plan,
      )
    }

    // These are true of each frame as it's added, and no frame changes afterward.
    invariant every at, frame in frames {
      frame.kitchen.tick == at
        and frame.kitchen.food.stock == setup.eggs
        and shows_real_waits(frame.activities, frame.kitchen.custody)
    }

    if ending_of(kitchen, setup, plan) is some(ending) {
      score = Score {
        omelets: kitchen.food.omelets(),
        ticks: kitchen.tick,
        cards: plan.card_count(),
      }

      frames.push(last_frame(kitchen))
      return Service { frames, ending, score }
    }

    (next, activities) = kitchen.advanced(setup, plan)
    frames.push(Frame { kitchen: replace(edit kitchen, next), activities })
  }
}

spec fn leads_to(frame: Frame, next: Kitchen, setup: Setup, plan: Plan) -> Bool {
  frame.kitchen.is_shared_out(setup, plan)
    and frame.kitchen.has_room_to_count()
    and frame.kitchen.advanced(setup, plan) == (next, frame.activities)
}

spec fn shows_who_is_home(frame: Frame, plan: Plan) -> Bool {
  every cook: Cook {
    (frame.activity(cook) == :home) == frame.kitchen.is_home(cook)
      and if frame.kitchen.is_home(cook) { plan.routine(cook).has(:go_home) }
  }
}

spec fn has_come(ending: Ending, kitchen: Kitchen, setup: Setup, plan: Plan) -> Bool {
  match ending {
    :fed => kitchen.food.omelets() == omelets_ordered
    :gone_home => has_everyone_left(kitchen, plan)
    :standstill => kitchen.is_stuck(plan)
      and not has_everyone_left(kitchen, plan)
      and every cook: Cook {
        if kitchen.custody.wait_of(cook) is some(wait) {
          wait.since + 2 * ticks_per_minute <= kitchen.tick
        }
      }
    :out_of_eggs =>
      kitchen.food.ledger().served + kitchen.food.ledger().spoiled == setup.eggs.total()
    :noon => kitchen.tick == setup.minutes_to_noon * ticks_per_minute
  }
}

// Somebody has gone home, and everyone else has too or has no cards.
spec fn has_everyone_left(kitchen: Kitchen, plan: Plan) -> Bool {
  (any cook: Cook { kitchen.is_home(cook) })
    and every cook: Cook { not kitchen.is_at_work(cook, plan) }
}

spec fn at_work(kitchen: Kitchen, plan: Plan) -> PerCook<Bool> {
  [kitchen.is_at_work(:dot, plan), kitchen.is_at_work(:gus, plan), kitchen.is_at_work(:mei, plan)]
}

fn ending_of(kitchen: Kitchen, setup: Setup, plan: Plan) -> Ending? {
  eggs = kitchen.food.ledger()
  if kitchen.food.omelets() >= omelets_ordered { return :fed }
  if Cook.all.any(cook => kitchen.is_home(cook))
      and Cook.all.all(cook => is_off_duty(cook, kitchen, plan)) {
    return :gone_home
  }

  if Cook.all.all(cook => has_stopped(cook, kitchen, plan)) { return :standstill }
  if eggs.unused + eggs.in_progress == 0 { return :out_of_eggs }
  if kitchen.tick >= setup.noon() { return :noon }
  none
}

fn is_off_duty(cook: Cook, kitchen: Kitchen, plan: Plan) -> Bool {
  kitchen.is_home(cook) or plan.routine(cook).is_empty()
}

fn has_stopped(cook: Cook, kitchen: Kitchen, plan: Plan) -> Bool {
  wait = kitchen.custody.wait_of(cook) else return is_off_duty(cook, kitchen, plan)
  kitchen.tick - wait.since >= patience
}

// At the end everyone stops work, and whoever was waiting or at home still is.
fn last_frame(kitchen: Kitchen) -> Frame {
  proved require every cook: Cook {
    kitchen.custody.wait_of(cook) is none or kitchen.custody.is_blocked(cook)
  }

  claim result.kitchen == kitchen and shows_real_waits(result.activities, kitchen.custody)
  claim every cook: Cook { (result.activity(cook) == :home) == kitchen.is_home(cook) }

  var activities: PerCook<Activity> = [:idle, :idle, :idle]
  for cook in Cook.all {
    if kitchen.is_home(cook) { activities[Int(cook)] = :home }
    if holdup_of(kitchen.custody, cook) is some(holdup) { activities[Int(cook)] = :wait(holdup) }
  }

  Frame { kitchen, activities }
}
