// What the browser remembers between visits.
import json { Json }
import storage
import ./game
import ./rules/best { Best, improved }
import ./rules/cards { Plan }
import ./rules/days { Day }
import ./rules/service { Score }

// Days go by their names, and plans by their codes.
data Saved { day: Text = "", plans: Map<Text, Text> = Map(), bests: Map<Text, Best> = Map() }
Saved is Json

live saved = storage.slot("omelets", Saved {}, on.outside_change: game.catch_up())

// A tab that the browser has frozen isn't told what other tabs save.
pub fn read_again() { @saved.read_again() }

pub fn last_day() -> Day { Day.from_name(@saved.value.day) else :monday }

pub fn plan_for(day: Day) -> Plan {
  code = @saved.value.plans.get(day.name) else return day.managers_plan()
  Plan.from_code(code) else day.managers_plan()
}

pub fn best_for(day: Day) -> Best? { @saved.value.bests.get(day.name) }

pub fn keep_day(day: Day) { @saved.change(it => it.day = day.name) }

pub fn keep_plan(day: Day, plan: Plan) { @saved.change(it => it.plans[day.name] = plan.code()) }

// `change` starts from the newest save, so a tab that missed one can't displace a better win.
pub fn keep_score(day: Day, plan: Plan, score: Score) {
  @saved.change(it => {
    if improved(it.bests.get(day.name), plan, score) is some(better) { it.bests[day.name] = better }
  })
}
