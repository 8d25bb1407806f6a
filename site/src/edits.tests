import ./rules/cards { Card }
import ./rules/crew { Cook }

type Step = add(Cook, Card) | clear(Cook) | undo | redo

fn take_step(edit history: undo.History<Draft>, edit draft: Draft, step: Step) {
  match step {
    :add(cook, card) => history.change(edit draft, it => it.add(cook, card))
    :clear(cook) => history.change(edit draft, it => it.clear(cook))
    :undo => history.undo(edit draft)
    :redo => history.redo(edit draft)
  }
}

test "a history that's written down at every step goes on like one that isn't" (steps: List<Step>) {
  var kept = undo.History<Draft>.new(), kept_draft = Draft(Plan { routines: [[], [], []] })
  var written = undo.History<Draft>.new(), written_draft = Draft(Plan { routines: [[], [], []] })
  for step in steps {
    take_step(edit kept, edit kept_draft, step)
    take_step(edit written, edit written_draft, step)
    written = Edits(written, written_draft).history() else panic("no code is damaged")
    expect written_draft.plan() == kept_draft.plan()
    expect (written.can_undo(), written.can_redo()) == (kept.can_undo(), kept.can_redo())
  }
}
