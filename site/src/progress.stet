// What the browser remembers between visits.
import json { Json }
import storage
import ./edits { Edits }
import ./game
import ./rules/best { Best, improved }
import ./rules/cards { Plan }
import ./rules/days { Day }
import ./rules/service { Score }

// Days go by their names, and plans by their codes.
pub data Saved { day: Text = "", plans: Map<Text, Text> = Map(), bests: Map<Text, Best> = Map() }
pub Saved is Json

live saved = storage.slot("omelets", Saved {}, on.outside_change: game.catch_up())

// Each day's edits are this tab's alone. They change from outside only if it follows a link to the
// game, and then goes Back to a page that the browser had frozen.
live edits_by_day = storage.slot(
  "omelet-edits",
  Map<Text, Edits>(),
  area: :session,
  on.outside_change: game.load_history(),
)

// A page that the browser has frozen isn't told what others save.
pub fn read_again() {
  @saved.read_again()
  @edits_by_day.read_again()
}

pub fn last_day() -> Day { Day.from_name(@saved.value.day) else :monday }

pub fn plan_for(day: Day) -> Plan {
  code = @saved.value.plans.get(day.name) else return day.managers_plan()
  Plan.from_code(code) else day.managers_plan()
}

pub fn best_for(day: Day) -> Best? { @saved.value.bests.get(day.name) }

// Returns none if the day's saved routines aren't the ones that this tab's edits led to.
pub fn edits_for(day: Day) -> Edits? {
  edits = try @edits_by_day.value.get(day.name)
  if edits.shown == plan_for(day).code() { edits } else { none }
}

pub fn keep_day(day: Day) { @saved.change(it => it.day = day.name) }

pub fn keep_plan(day: Day, plan: Plan) { @saved.change(it => it.plans[day.name] = plan.code()) }

pub fn keep_edits(day: Day, edits: Edits) { @edits_by_day.change(it => it[day.name] = copy edits) }

// Once another tab has changed a day's routines, its edits stay forgotten even if they're changed
// back.
pub fn forget_outdated_edits() {
  @edits_by_day.read_again()
  for day in Day.all {
    if @edits_by_day.value.has(day.name) and edits_for(day) is none {
      @edits_by_day.change(it => _ = it.swap_remove(day.name))
    }
  }
}

// `change` starts from the newest save, so a tab that missed one can't displace a better win.
pub fn keep_score(day: Day, plan: Plan, score: Score) {
  @saved.change(it => {
    if improved(it.bests.get(day.name), plan, score) is some(better) { it.bests[day.name] = better }
  })
}
