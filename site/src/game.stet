// The day that's being played, its routines, and the service that those lead to.
import extra/undo
import ./playback
import ./progress
import ./rules/cards { Plan }
import ./rules/days { Day }
import ./rules/draft { Draft }
import ./rules/service { run }

pub var day = progress.last_day()
pub var draft = Draft(progress.plan_for(progress.last_day()))
pub var history = undo.History<Draft>.new()

pub live setup = @day.setup()
pub live plan = @draft.plan()
pub live service = run(@setup, @plan)

pub fn choose_day(chosen: Day) {
  if chosen == @day { return }
  @day = chosen
  load_saved_plan()
  progress.keep_day(chosen)
}

// Another tab has saved something, which may be different routines for this day.
pub fn catch_up() {
  if progress.plan_for(@day) != @plan { load_saved_plan() }
}

fn load_saved_plan() {
  @draft = Draft(progress.plan_for(@day))
  @history.clear()
  playback.reset()
}

// Makes an edit that can be undone. One that leaves the routines as they were isn't counted, and
// doesn't stop the service.
pub fn revise(change: fn(edit Draft)) {
  var revised = copy @draft
  change(edit revised)
  before = replace(edit @draft, revised)
  if before.plan() == @plan { return }
  @history.record(before)
  plan_changed()
}

pub fn undo_edit() {
  if @history.undo(edit @draft) { plan_changed() }
}

pub fn redo_edit() {
  if @history.redo(edit @draft) { plan_changed() }
}

pub fn adopt(plan: Plan) { revise(it => it = Draft(plan)) }

fn plan_changed() {
  playback.reset()
  progress.keep_plan(@day, @plan)
}
