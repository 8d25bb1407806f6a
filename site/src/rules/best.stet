// A player's best results on one day, the routines behind them, and the stars that they earn.
import json { Json }
import ./cards { Plan }
import ./days { Day }
import ./service { Score }
import ./setup { omelets_ordered, ticks_per_minute }

// Routines that fed the whole bus, by their code, and what they scored.
pub data Win { code: Text, ticks: Int, cards: Int }
pub Win is Json

// The two may come from different services, since speed and thrift call for different routines.
// A best has no win behind it if it was earned before the game kept them.
pub data Best { ticks: Int, cards: Int, quickest: Win? = none, thriftiest: Win? = none }
pub Best is Json

pub type Goal = feed | hurry | economize

// Only a service that fed the whole bus counts.
pub fn improved(best: Best?, plan: Plan, score: Score) -> Best? {
  claim if score.omelets < omelets_ordered { result == best }
  claim if best is some(before) {
    result is some(after) and after.ticks <= before.ticks and after.cards <= before.cards
  }

  // A win always counts, and each best is one that the player really scored.
  claim if score.omelets >= omelets_ordered {
    result is some(after)
      and after.ticks <= score.ticks
      and after.cards <= score.cards
      and (after.ticks == score.ticks or after.ticks == best?.ticks)
      and (after.cards == score.cards or after.cards == best?.cards)
  }

  if score.omelets < omelets_ordered { return best }
  win = Win { code: plan.code(), ticks: score.ticks, cards: score.cards }
  var record = best else Best { ticks: win.ticks, cards: win.cards }
  has_fewer_cards = record.quickest.map(kept => win.cards < kept.cards) else true
  if win.ticks < record.ticks or (win.ticks == record.ticks and has_fewer_cards) {
    record.ticks = win.ticks
    record.quickest = win
  }

  has_fewer_ticks = record.thriftiest.map(kept => win.ticks < kept.ticks) else true
  if win.cards < record.cards or (win.cards == record.cards and has_fewer_ticks) {
    record.cards = win.cards
    record.thriftiest = win
  }

  record
}

pub fn Goal.is_met(self, day: Day, best: Best?) -> Bool {
  record = best else return false
  match self {
    :feed => true
    :hurry => record.ticks <= day.par_minutes * ticks_per_minute
    :economize => record.cards <= day.par_cards
  }
}

// How one service did against a goal. A miss is in omelets, ticks or cards, as the goal is. A
// service that stayed within a limit, but left passengers hungry, is `unfed`.
pub type Standing = met | missed_by(Int) | unfed

pub fn Goal.standing(self, day: Day, score: Score) -> Standing {
  gap = match self {
    :feed => omelets_ordered - score.omelets
    :hurry => score.ticks - day.par_minutes * ticks_per_minute
    :economize => score.cards - day.par_cards
  }

  if gap > 0 { :missed_by(gap) } else if score.omelets < omelets_ordered { :unfed } else { :met }
}

// The routines that are kept with the goal's best. Feeding the bus has no best of its own.
pub fn Goal.best_plan(self, best: Best?) -> Plan? {
  win = try match self {
    :feed => none
    :hurry => best?.quickest
    :economize => best?.thriftiest
  }

  Plan.from_code(win.code)
}

pub fn Goal.wording(self, day: Day) -> Text {
  match self {
    :feed => "{omelets_ordered} omelets by noon"
    :hurry => "within {day.par_minutes} minutes"
    :economize => "with {day.par_cards} cards or fewer"
  }
}

pub fn stars(day: Day, best: Best?) -> Int { Goal.all.count(goal => goal.is_met(day, best)) }

pub proof fn no_star_is_taken_back(day: Day, goal: Goal, best: Best?, plan: Plan, score: Score) {
  claim if goal.is_met(day, best) { goal.is_met(day, improved(best, plan, score)) }
}
