// Turns a service's frames into the bars of a timeline, and adds up who waited for what.
import ./cards { Card }
import ./circle { Link }
import ./crew { Cook, Thing }
import ./food { Pan }
import ./job { Excuse, is_ready }
import ./kitchen { Activity, Kitchen }
import ./service { Frame }
import ./setup { Setup }

// The ticks from `from` up to `to`, but not including that, in which `what` stayed the same.
pub data Span<T> { from: Int, to: Int, what: T }

pub fn spans<T: Equal + Copy>(by_tick: [T]) -> List<Span<T>> {
  var found = List<Span<T>>(), from = 0
  for tick, what in by_tick {
    if tick + 1 == by_tick.size or by_tick[tick + 1] != what {
      found.push(Span { from, to: tick + 1, what })
      from = tick + 1
    }
  }

  found
}

// Leaves out whatever happens from `end` on.
pub fn up_to<T: Copy>(all: [Span<T>], end: Int) -> List<Span<T>> {
  all.filter(span => span.from < end).map(span => Span { ..span, to: min(span.to, end) })
}

// Two cards in a row get a span each, even if they're alike.
pub fn of_cook(frames: [Frame], cook: Cook) -> List<Span<Activity>> {
  by_tick = frames.map(frame => (frame.activity(cook), frame.kitchen.worker(cook).cards_done))
  spans(by_tick).map(span => Span { from: span.from, to: span.to, what: span.what.0 })
}

pub fn of_all_cooks(frames: [Frame]) -> List<Span<Activity>> {
  Cook.all.flat_map(cook => of_cook(frames, cook))
}

pub type Contents = nothing | runny | ready | ruined
pub data Use { holder: Cook?, contents: Contents }

pub fn of_thing(frames: [Frame], thing: Thing, setup: Setup) -> List<Span<Use>> {
  spans(frames.map(frame => Use {
    holder: frame.kitchen.custody.holder(thing),
    contents: contents(frame.kitchen, thing, setup),
  }))
}

fn contents(kitchen: Kitchen, thing: Thing, setup: Setup) -> Contents {
  pan = Pan.all.first_where(it => it.thing == thing) else return :nothing
  match kitchen.food.pan(pan) {
    :cooking(_) => if is_ready(pan, kitchen.food, setup) { :ready } else { :runny }
    :ruined => :ruined
    :clean | :dirty => :nothing
  }
}

pub data Delay { link: Link, times: Int = 0, ticks: Int = 0 }

// The costliest delay comes first.
pub fn delays(activities: [Span<Activity>]) -> List<Delay> {
  var totals = Map<Link, Delay>()
  for span in activities {
    :wait(link) = span.what else continue
    edit delay = totals.get_or_insert(link, Delay { link })
    delay.times += 1
    delay.ticks += span.to - span.from
  }

  totals.values().sorted_by(delay => -delay.ticks)
}

// The first shrug at a card that its cook never once managed, which is usually the root of the
// trouble when nothing gets cooked.
pub fn first_futile_card(frames: [Frame]) -> (Cook, Card, Excuse)? {
  var shrugs = List<(Cook, Card, Excuse)>(), managed = Set<(Cook, Card)>()
  for frame in frames {
    for cook in Cook.all {
      match frame.activity(cook) {
        :shrug(card, excuse) => shrugs.push((cook, card, excuse))
        :work(card) => managed.add((cook, card))
        else => {}
      }
    }
  }

  shrugs.first_where(((cook, card, _)) => not managed.has((cook, card)))
}
