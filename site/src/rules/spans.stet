// Turns a service's frames into the bars of a timeline, and adds up who waited for what.
import ./circle { Holdup }
import ./crew { Cook, Thing }
import ./food { Pan }
import ./job { is_ready }
import ./kitchen { Activity, Kitchen }
import ./laws { has_set }
import ./service { Frame }
import ./setup { Setup }

// The ticks from `from` up to `to`, but not including that, in which `what` stayed the same.
pub data Span<T> { from: Int, to: Int, what: T }

// The spans run from tick 0 to `end`, in order, with no gap or overlap.
spec fn cover<T>(all: [Span<T>], end: Int) -> Bool {
  (all.last()?.to else 0) == end and every at, span in all {
    span.from == (if at == 0 { 0 } else { all[at - 1].to }) and 0 <= span.from < span.to <= end
  }
}

pub fn spans<T: Equal + Copy>(by_tick: [T]) -> List<Span<T>> {
  claim cover(result, by_tick.size)
  claim every span in result {
    every tick in span.from..span.to { by_tick[tick] == span.what }
  }

  var found = List<Span<T>>(), from = 0
  for tick, what in by_tick {
    if tick + 1 == by_tick.size or by_tick[tick + 1] != what {
      found.push(Span { from, to: tick + 1, what })
      from = tick + 1
    }
  }

  found
}

// Leaves out whatever happens from `end` on.
pub fn up_to<T: Equal + Copy>(all: [Span<T>], end: Int) -> List<Span<T>> {
  spec begun = all.filter(span => span.from < end)
  claim result.size == begun.size and every at, cut in result {
    cut.what == begun[at].what and cut.from == begun[at].from and cut.to == min(begun[at].to, end)
  }

  all.filter(span => span.from < end).map(span => Span { ..span, to: min(span.to, end) })
}

// Two cards in a row get a span each, even if they're alike.
pub fn of_cook(frames: [Frame], cook: Cook) -> List<Span<Activity>> {
  claim cover(result, frames.size)
  claim every span in result {
    every tick in span.from..span.to { frames[tick].activity(cook) == span.what }
  }

  by_tick = frames.map(frame => (frame.activity(cook), frame.kitchen.worker(cook).cards_done))
  spans(by_tick).map(span => Span { from: span.from, to: span.to, what: span.what.0 })
}

pub fn of_all_cooks(frames: [Frame]) -> List<Span<Activity>> {
  Cook.all.flat_map(cook => of_cook(frames, cook))
}

pub type Contents = nothing | runny | ready | ruined
pub data Use { holder: Cook?, contents: Contents }

pub fn of_thing(frames: [Frame], thing: Thing, setup: Setup) -> List<Span<Use>> {
  claim cover(result, frames.size)
  claim every span in result {
    every tick in span.from..span.to {
      frames[tick].kitchen.custody.holder(thing) == span.what.holder
    }
  }

  // A pan's bar says "ready" just when Serve would get a good omelet from it.
  claim every span in result {
    every tick in span.from..span.to {
      every pan: Pan {
        if pan.thing == thing {
          is_true_of(span.what.contents, pan, frames[tick].kitchen, setup)
        }
      }
    }
  }

  spans(frames.map(frame => Use {
    holder: frame.kitchen.custody.holder(thing),
    contents: contents(frame.kitchen, thing, setup),
  }))
}

spec fn is_true_of(shown: Contents, pan: Pan, kitchen: Kitchen, setup: Setup) -> Bool {
  state = kitchen.food.pan(pan)
  match shown {
    :nothing => state is :clean | :dirty
    :runny => state is :cooking(_) and not has_set(pan, kitchen.food, setup)
    :ready => has_set(pan, kitchen.food, setup)
    :ruined => state == :ruined
  }
}

fn contents(kitchen: Kitchen, thing: Thing, setup: Setup) -> Contents {
  pan = Pan.all.first_where(it => it.thing == thing) else return :nothing
  match kitchen.food.pan(pan) {
    :cooking(_) => if is_ready(pan, kitchen.food, setup) { :ready } else { :runny }
    :ruined => :ruined
    :clean | :dirty => :nothing
  }
}

pub data Delay { holdup: Holdup, times: Int = 0, ticks: Int = 0 }

// The costliest delay comes first.
pub fn delays(activities: [Span<Activity>]) -> List<Delay> {
  // Each wait is added to just one delay, which is the one for its cook and obstacle.
  claim every delay in result {
    delay.times == activities.count(span => span.what == :wait(delay.holdup))
      and delay.ticks == activities.sum(span => ticks_waited(span, delay.holdup))
  }

  claim every span in activities {
    if span.what is :wait(holdup) { result.any(delay => delay.holdup == holdup) }
  }

  claim every at, delay in result {
    every earlier in 0..at { result[earlier].holdup != delay.holdup }
  }

  claim every at in 1..result.size { result[at - 1].ticks >= result[at].ticks }

  var totals = Map<Holdup, Delay>()
  for at, span in activities {
    invariant every holdup: Holdup {
      times = activities[..at].count(it => it.what == :wait(holdup))
      ticks = activities[..at].sum(it => ticks_waited(it, holdup))
      match totals.get(holdup) {
        some(delay) => delay.holdup == holdup and delay.times == times and delay.ticks == ticks
        none => times == 0 and ticks == 0
      }
    }

    :wait(holdup) = span.what else continue
    edit delay = totals.get_or_insert(holdup, Delay { holdup })
    delay.times += 1
    delay.ticks += span.to - span.from
  }

  totals.values().sorted_by(delay => -delay.ticks)
}

spec fn ticks_waited(span: Span<Activity>, holdup: Holdup) -> Int {
  if span.what == :wait(holdup) { span.to - span.from } else { 0 }
}
