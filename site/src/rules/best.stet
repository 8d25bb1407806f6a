// A player's best results on one day, and the stars that those earn.
import json { Json }
import ./days { Day }
import ./service { Score }
import ./setup { omelets_ordered, ticks_per_minute }

// The two may come from different services, since speed and thrift call for different routines.
pub data Best { ticks: Int, cards: Int }
pub Best is Json

pub type Goal = feed | hurry | economize

// Only a service that fed the whole bus counts.
pub fn improved(best: Best?, score: Score) -> Best? {
  claim if score.omelets < omelets_ordered { result == best }
  claim if best is some(before) {
    result is some(after) and after.ticks <= before.ticks and after.cards <= before.cards
  }

  // A win always counts, and each best is one that the player really scored.
  claim if score.omelets >= omelets_ordered {
    result is some(after)
      and after.ticks <= score.ticks
      and after.cards <= score.cards
      and (after.ticks == score.ticks or after.ticks == best?.ticks)
      and (after.cards == score.cards or after.cards == best?.cards)
  }

  if score.omelets < omelets_ordered { return best }
  before = best else return Best { ticks: score.ticks, cards: score.cards }
  Best { ticks: min(before.ticks, score.ticks), cards: min(before.cards, score.cards) }
}

pub fn Goal.is_met(self, day: Day, best: Best?) -> Bool {
  record = best else return false
  match self {
    :feed => true
    :hurry => record.ticks <= day.par_minutes * ticks_per_minute
    :economize => record.cards <= day.par_cards
  }
}

pub fn Goal.wording(self, day: Day) -> Text {
  match self {
    :feed => "{omelets_ordered} omelets by noon"
    :hurry => "within {day.par_minutes} minutes"
    :economize => "with {day.par_cards} cards or fewer"
  }
}

pub fn stars(day: Day, best: Best?) -> Int { Goal.all.count(goal => goal.is_met(day, best)) }

pub proof fn no_star_is_taken_back(day: Day, goal: Goal, best: Best?, score: Score) {
  claim if goal.is_met(day, best) { goal.is_met(day, improved(best, score)) }
}
