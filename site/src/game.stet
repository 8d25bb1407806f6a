// The day that's being played, its routines, and the service that those lead to.
import extra/undo
import ./playback
import ./rules/days { Day }
import ./rules/draft { Draft }
import ./rules/service { run }

pub var day = Day.monday
pub var draft = Draft(Day.monday.managers_plan())
pub var history = undo.History<Draft>.new()

pub live setup = @day.setup()
pub live plan = @draft.plan()
pub live service = run(@setup, @plan)

// Makes an edit that can be undone. One that leaves the routines as they were isn't counted, and
// doesn't stop the service.
pub fn revise(change: fn(edit Draft)) {
  var revised = copy @draft
  change(edit revised)
  before = replace(edit @draft, revised)
  if before.plan() == @plan { return }
  @history.record(before)
  plan_changed()
}

pub fn undo_edit() {
  if @history.undo(edit @draft) { plan_changed() }
}

pub fn redo_edit() {
  if @history.redo(edit @draft) { plan_changed() }
}

pub fn restore_managers_plan() {
  original = Draft(@day.managers_plan())
  revise(it => it = original)
}

fn plan_changed() { playback.reset() }
