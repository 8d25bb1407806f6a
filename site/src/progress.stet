// What the browser remembers between visits, and how this tab keeps up with what others save.
import json { Json }
import storage
import extra/undo
import ./edits { Edits }
import ./rules/best { Best, improved }
import ./rules/cards { Plan }
import ./rules/days { Day }
import ./rules/draft { Draft }
import ./rules/service { Score }

// Days go by their names, and plans by their codes.
pub data Saved { day: Text = "", plans: Map<Text, Text> = Map(), bests: Map<Text, Best> = Map() }
pub Saved is Json

// A tab that's awake hears of each save by itself, but one that the browser has frozen doesn't. So
// call `catch_up` before acting on a day's routines. Either way, the same handlers run:
// - `on.outside_save` when the routines or bests of any day may have been changed elsewhere.
// - `on.outside_edits` when Undo and Redo have. That happens if the tab follows a link to the game,
//   and then goes Back to the frozen page from before.
pub helper saved_game(on.outside_save, on.outside_edits) {
  // All tabs share the game, but each has its own edits.
  live game = storage.slot("omelets", Saved {}, on.outside_change: take_in_save())

  live edits_by_day = storage.slot(
    "omelet-edits",
    Map<Text, Edits>(),
    area: :session,
    on.outside_change: on.outside_edits(),
  )

  // If anything was missed, its handler has run by the time that this returns.
  pub fn catch_up() {
    @game.read_again()
    @edits_by_day.read_again()
  }

  // Other tabs may have saved while this one was away.
  task on_opening { take_in_save() }

  // Once another tab has changed a day's routines, this one's edits of them are dropped, so that
  // they stay forgotten even if the routines are changed back.
  fn take_in_save() {
    @edits_by_day.read_again()
    for day in Day.all {
      if @edits_by_day.value.get(day.name) is some(edits) and not edits.led_to(plan_for(day)) {
        @edits_by_day.change(it => _ = it.swap_remove(day.name))
      }
    }

    on.outside_save()
  }

  pub fn last_day() -> Day { Day.from_name(@game.value.day) else :monday }

  pub fn plan_for(day: Day) -> Plan {
    code = @game.value.plans.get(day.name) else return day.managers_plan()
    Plan.from_code(code) else day.managers_plan()
  }

  // It's empty unless this tab's edits led to the routines that are saved.
  pub fn history_for(day: Day) -> undo.History<Draft> {
    if @edits_by_day.value.get(day.name) is some(edits)
        and edits.led_to(plan_for(day))
        and edits.history() is some(history) {
      return history
    }

    undo.History<Draft>.new()
  }

  pub fn best_for(day: Day) -> Best? { @game.value.bests.get(day.name) }

  pub fn keep_day(day: Day) { @game.change(it => it.day = day.name) }

  pub fn keep_routines(day: Day, draft: Draft, history: undo.History<Draft>) {
    edits = Edits(history, draft)
    @game.change(it => it.plans[day.name] = copy edits.shown)
    @edits_by_day.change(it => it[day.name] = copy edits)
  }

  // `change` starts from the newest save, so a tab that missed one can't displace a better win.
  pub fn keep_score(day: Day, plan: Plan, score: Score) {
    @game.change(it => {
      if improved(it.bests.get(day.name), plan, score) is some(better) {
        it.bests[day.name] = better
      }
    })
  }
}
