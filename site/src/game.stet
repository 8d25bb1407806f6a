// The day that's being played, its routines, and the service that those lead to.
import widgets/toasts
import ./playback
import ./progress
import ./rules/best { Goal }
import ./rules/cards { Plan }
import ./rules/days { Day }
import ./rules/draft { Draft }
import ./rules/service { run }

// The handlers keep the screen in step with what's saved.
pub live saved = progress.saved_game(
  on.outside_save: if @saved.plan_for(@day) != @plan { show_saved(@day) },
  on.outside_edits: @history = @saved.history_for(@day),
)

pub var day = @saved.last_day()
pub var draft = Draft(@saved.plan_for(@saved.last_day()))
pub var history = @saved.history_for(@saved.last_day())

pub live setup = @day.setup()
pub live plan = @draft.plan()
pub live service = run(@setup, @plan)

pub fn choose_day(chosen: Day) {
  if chosen == @day { return }
  @saved.catch_up()
  show_saved(chosen)
  @saved.keep_day(chosen)
}

fn show_saved(day: Day) {
  @day = day
  @draft = Draft(@saved.plan_for(day))
  @history = @saved.history_for(day)
  playback.reset()
}

// Makes an edit that can be undone. One that leaves the routines as they were isn't counted.
pub fn revise(change: fn(edit Draft)) {
  edit_and_save(() => {
    var revised = copy @draft
    change(edit revised)
    before = replace(edit @draft, revised)
    if before.plan() != @plan { @history.record(before) }
  })
}

pub fn undo_edit() { edit_and_save(() => @history.undo(edit @draft)) }

pub fn redo_edit() { edit_and_save(() => @history.redo(edit @draft)) }

pub fn adopt(plan: Plan) { revise(it => it = Draft(plan)) }

// They're looked up within the edit, by when any save that this tab missed has been read.
pub fn bring_back(goal: Goal) {
  revise(it => if goal.best_plan(@saved.best_for(@day)) is some(plan) { it = Draft(plan) })
}

// Every edit goes through here, so that none is saved over routines that the player hasn't seen.
fn edit_and_save(make_edit: fn()) {
  shown = copy @plan
  @saved.catch_up()
  if @plan != shown {
    toasts.show("Another tab had changed these routines, so here they are. Try that again.")
    return
  }

  make_edit()
  if @plan == shown { return }
  playback.reset()
  @saved.keep_routines(@day, @draft, @history)
}
