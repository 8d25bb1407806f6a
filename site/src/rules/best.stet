// A player's best results on one day, the routines behind them, and the stars that they earn.
import json { Json }
import ./cards { Plan }
import ./days { Day }
import ./service { Score, run }
import ./setup { omelets_ordered, ticks_per_minute }

// Routines that fed the whole bus, by their code, and what they scored.
pub data Win { code: Text, ticks: Int, cards: Int }
pub Win is Json

// The two may come from different services, since speed and thrift call for different routines.
// A best has no win behind it if it was earned before the game kept them.
pub data Best { ticks: Int, cards: Int, quickest: Win? = none, thriftiest: Win? = none }
pub Best is Json

pub type Goal = feed | hurry | economize

// Only a service that fed the whole bus counts.
pub fn improved(best: Best?, plan: Plan, score: Score) -> Best? {
  claim if score.omelets < omelets_ordered { result == best }
  claim if best is some(before) {
    result is some(after) and after.ticks <= before.ticks and after.cards <= before.cards
  }

  // A win always counts, and each best is one that the player really scored.
  claim if score.omelets >= omelets_ordered {
    result is some(after)
      and after.ticks <= score.ticks
      and after.cards <= score.cards
      and (after.ticks == score.ticks or after.ticks == best?.ticks)
      and (after.cards == score.cards or after.cards == best?.cards)
  }

  // A best's routines become this service's just when it's the better win, and otherwise stay.
  spec is_won = score.omelets >= omelets_ordered
  spec this = some(Win { code: plan.code(), ticks: score.ticks, cards: score.cards })
  claim result?.quickest
    == if is_won and beats(score.ticks, score.cards, best?.ticks, best?.quickest?.cards) {
      this
    } else {
      best?.quickest
    }

  claim result?.thriftiest
    == if is_won and beats(score.cards, score.ticks, best?.cards, best?.thriftiest?.ticks) {
      this
    } else {
      best?.thriftiest
    }

  if score.omelets < omelets_ordered { return best }
  win = Win { code: plan.code(), ticks: score.ticks, cards: score.cards }
  var record = best else Best { ticks: win.ticks, cards: win.cards }
  has_fewer_cards = record.quickest.map(kept => win.cards < kept.cards) else true
  if win.ticks < record.ticks or (win.ticks == record.ticks and has_fewer_cards) {
    record.ticks = win.ticks
    record.quickest = win
  }

  has_fewer_ticks = record.thriftiest.map(kept => win.ticks < kept.ticks) else true
  if win.cards < record.cards or (win.cards == record.cards and has_fewer_ticks) {
    record.cards = win.cards
    record.thriftiest = win
  }

  record
}

// `other` is a win's other figure, and `kept_other` that of the best's routines, if it has any.
spec fn beats(figure: Int, other: Int, best: Int?, kept_other: Int?) -> Bool {
  to_beat = best else return true
  if figure != to_beat { return figure < to_beat }
  if kept_other is some(kept) { other < kept }
}

pub fn Goal.is_met(self, day: Day, best: Best?) -> Bool {
  record = best else return false
  match self {
    :feed => true
    :hurry => record.ticks <= day.par_minutes * ticks_per_minute
    :economize => record.cards <= day.par_cards
  }
}

// How one service did against a goal. A miss is in omelets, ticks or cards, as the goal is. A
// service that stayed within a limit, but left passengers hungry, is `unfed`.
pub type Standing = met | missed_by(Int) | unfed

pub fn Goal.standing(self, day: Day, score: Score) -> Standing {
  // A miss is by just as much as would have to be made up.
  claim if result is :missed_by(by) {
    by > 0 and match self {
      :feed => score.omelets + by == omelets_ordered
      :hurry => score.ticks - by == day.par_minutes * ticks_per_minute
      :economize => score.cards - by == day.par_cards
    }
  }

  claim if result == :unfed { self != :feed and score.omelets < omelets_ordered }

  gap = match self {
    :feed => omelets_ordered - score.omelets
    :hurry => score.ticks - day.par_minutes * ticks_per_minute
    :economize => score.cards - day.par_cards
  }

  if gap > 0 { :missed_by(gap) } else if score.omelets < omelets_ordered { :unfed } else { :met }
}

// The routines that are kept with the goal's best. Feeding the bus has no best of its own.
pub fn Goal.best_plan(self, best: Best?) -> Plan? {
  win = try match self {
    :feed => none
    :hurry => best?.quickest
    :economize => best?.thriftiest
  }

  Plan.from_code(win.code)
}

pub fn Goal.wording(self, day: Day) -> Text {
  match self {
    :feed => "{omelets_ordered} omelets by noon"
    :hurry => "within {day.par_minutes} minutes"
    :economize => "with {day.par_cards} cards or fewer"
  }
}

pub fn stars(day: Day, best: Best?) -> Int { Goal.all.count(goal => goal.is_met(day, best)) }

pub proof fn no_star_is_taken_back(day: Day, goal: Goal, best: Best?, plan: Plan, score: Score) {
  claim if goal.is_met(day, best) { goal.is_met(day, improved(best, plan, score)) }
}

pub proof fn a_goal_is_met_just_if_it_earns_its_star(
  day: Day,
  goal: Goal,
  plan: Plan,
  score: Score,
) {
  claim (goal.standing(day, score) == :met) == goal.is_met(day, improved(none, plan, score))
}

// Whether the code is that of routines which feed the bus on this day, with just these figures.
spec fn Win.is_real(self, day: Day) -> Bool {
  any plan: Plan {
    service = run(day.setup(), plan)
    plan.code() == @code
      and service.ending == :fed
      and service.score.ticks == @ticks
      and service.score.cards == @cards
  }
}

// This is true of a new game, and of one that was saved before routines were kept.
spec fn keeps_real_wins(best: Best?, day: Day) -> Bool {
  record = best else return true
  (if record.quickest is some(win) { win.is_real(day) and win.ticks == record.ticks })
    and (if record.thriftiest is some(win) { win.is_real(day) and win.cards == record.cards })
}

pub proof fn kept_routines_earned_their_best(day: Day, best: Best?, plan: Plan) {
  require keeps_real_wins(best, day)
  claim keeps_real_wins(improved(best, plan, run(day.setup(), plan).score), day)
}

pub proof fn only_a_better_win_replaces_routines(day: Day, best: Best?, plan: Plan, score: Score) {
  require keeps_real_wins(best, day)

  spec after = improved(best, plan, score)
  claim if best?.quickest is some(was) {
    after?.quickest is some(now) and (now == was or (now.ticks, now.cards) < (was.ticks, was.cards))
  }

  claim if best?.thriftiest is some(was) {
    after?.thriftiest is some(now)
      and (now == was or (now.cards, now.ticks) < (was.cards, was.ticks))
  }
}
