// Why a service went as it did, for the card at its end to tell.
import ./cards { Card }
import ./circle { Holdup }
import ./crew { Cook }
import ./food { Food, Mishap }
import ./job { Excuse }
import ./service { Frame, Service }
import ./spans { Delay }

pub type Reason =
  | circle(List<Holdup>)
  | biggest_loss(Mishap, eggs: Int)
  | futile_card(Cook, Card, Excuse)
  | longest_delay(Delay)
  | kept_by_washing_up(List<Cook>)

// These are in the order in which they're told.
pub fn reasons_for(service: Service) -> List<Reason> {
  var reasons = List<Reason>()
  holdups = circle.find(service.last_kitchen().custody)

  // A circle is named even after a win, and after a loss it's explanation enough.
  if not holdups.is_empty() {
    reasons.push(:circle(holdups))
  } else if service.ending != :fed {
    if biggest_loss(service.last_kitchen().food) is some(reason) { reasons.push(reason) }
    if first_futile_card(service.frames) is some((cook, card, excuse)) {
      reasons.push(:futile_card(cook, card, excuse))
    } else if longest_delay(service) is some(delay) {
      reasons.push(:longest_delay(delay))
    }
  }

  kept = kept_by_washing_up(service)
  if not kept.is_empty() { reasons.push(:kept_by_washing_up(kept)) }
  reasons
}

fn biggest_loss(food: Food) -> Reason? {
  worst = try Mishap.all.max_by(mishap => food.lost_to(mishap))
  if food.lost_to(worst) > 0 { :biggest_loss(worst, food.lost_to(worst)) } else { none }
}

fn longest_delay(service: Service) -> Delay? {
  spans.delays(spans.up_to(spans.of_all_cooks(service.frames), service.score.ticks)).first()
}

// The cooks who shrugged at Go home, and were still at work when service ended.
fn kept_by_washing_up(service: Service) -> List<Cook> {
  Cook.all.filter(cook => {
    service.home_time(cook) is none
      and service.frames.any(frame => frame.activity(cook) is :shrug(:go_home, _))
  })
}

// The first shrug at a card that its cook never once got started on, which is usually the root of
// the trouble when nothing gets cooked.
fn first_futile_card(frames: [Frame]) -> (Cook, Card, Excuse)? {
  // What's said of the cook is true, and nothing is said only if there's no such card.
  claim if result is some((cook, card, excuse)) {
    gets_nowhere_with(card, cook, frames)
      and any frame in frames { frame.activity(cook) == :shrug(card, excuse) }
  }

  claim if result is none {
    every frame in frames {
      every cook: Cook {
        if frame.activity(cook) is :shrug(card, _) { not gets_nowhere_with(card, cook, frames) }
      }
    }
  }

  var started = Set<(Cook, Card)>()
  for at, frame in frames {
    invariant every cook: Cook {
      every card: Card {
        started.has((cook, card)) != gets_nowhere_with(card, cook, frames[..at])
      }
    }

    for cook in Cook.all {
      match frame.activity(cook) {
        :work(card) => started.add((cook, card))
        :watch => started.add((cook, Card.serve))
        else => {}
      }
    }
  }

  for frame in frames {
    for cook in Cook.all {
      :shrug(card, excuse) = frame.activity(cook) else continue
      if not started.has((cook, card)) { return (cook, card, excuse) }
    }
  }

  none
}

// The cook spends no time on the card, other than in getting to it and shrugging. Every activity is
// listed, so that a new one has to be judged too.
spec fn gets_nowhere_with(card: Card, cook: Cook, frames: [Frame]) -> Bool {
  every frame in frames {
    match frame.activity(cook) {
      :idle | :home | :walk(_) | :wait(_) | :shrug(_, _) => true
      :work(worked) => worked != card
      :watch => card != :serve
    }
  }
}
