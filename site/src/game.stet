// The day that's being played, its routines, and the service that those lead to.
import extra/undo
import widgets/toasts
import ./edits { Edits }
import ./playback
import ./progress
import ./rules/best { Goal }
import ./rules/cards { Plan }
import ./rules/days { Day }
import ./rules/draft { Draft }
import ./rules/service { run }

pub var day = progress.last_day()
pub var draft = Draft(progress.plan_for(progress.last_day()))
pub var history = saved_history(progress.last_day())

pub live setup = @day.setup()
pub live plan = @draft.plan()
pub live service = run(@setup, @plan)

pub fn choose_day(chosen: Day) {
  if chosen == @day { return }
  progress.read_again()
  @day = chosen
  load_saved_plan()
  progress.keep_day(chosen)
}

// Other tabs may have saved while this one was away.
task catch_up_on_opening { catch_up() }

// Another tab has saved something, which may be different routines for any day.
pub fn catch_up() {
  progress.forget_outdated_edits()
  if progress.plan_for(@day) != @plan { load_saved_plan() }
}

fn load_saved_plan() {
  @draft = Draft(progress.plan_for(@day))
  load_history()
  playback.reset()
}

pub fn load_history() { @history = saved_history(@day) }

fn saved_history(day: Day) -> undo.History<Draft> {
  progress.edits_for(day)?.history() else undo.History<Draft>.new()
}

// Makes an edit that can be undone. One that leaves the routines as they were isn't counted.
pub fn revise(change: fn(edit Draft)) {
  edit_and_save(() => {
    var revised = copy @draft
    change(edit revised)
    before = replace(edit @draft, revised)
    if before.plan() != @plan { @history.record(before) }
  })
}

pub fn undo_edit() { edit_and_save(() => @history.undo(edit @draft)) }

pub fn redo_edit() { edit_and_save(() => @history.redo(edit @draft)) }

pub fn adopt(plan: Plan) { revise(it => it = Draft(plan)) }

// They're looked up within the edit, by when any save that this tab missed has been read.
pub fn bring_back(goal: Goal) {
  revise(it => if goal.best_plan(progress.best_for(@day)) is some(plan) { it = Draft(plan) })
}

// Every edit goes through here, so that none is saved over routines that the player hasn't seen.
fn edit_and_save(make_edit: fn()) {
  shown = copy @plan
  progress.read_again()
  if progress.plan_for(@day) != shown {
    load_saved_plan()
    toasts.show("Another tab had changed these routines, so here they are. Try that again.")
    return
  }

  make_edit()
  if @plan == shown { return }
  playback.reset()
  progress.keep_plan(@day, @plan)
  progress.keep_edits(@day, Edits(@history, @draft))
}
