// A day's Undo and Redo, written down so that they can be saved.
import json { Json }
import extra/undo
import ./rules/cards { Plan }
import ./rules/draft { Draft }

// These are plans' codes, oldest first. Undo leads into `earlier`, and Redo into `later`.
pub data Edits { earlier: List<Text>, shown: Text, later: List<Text> }
pub Edits is Json

pub fn Edits.new(history: undo.History<Draft>, shown: Draft) -> Edits {
  var rest = copy history, draft = copy shown, earlier = List<Text>(), later = List<Text>()
  while rest.undo(edit draft) { earlier.push(draft.plan().code()) }
  for _ in earlier { rest.redo(edit draft) }
  while rest.redo(edit draft) { later.push(draft.plan().code()) }
  Edits { earlier: earlier.reversed(), shown: shown.plan().code(), later }
}

// Returns none if a code is damaged.
pub fn Edits.history(self) -> undo.History<Draft>? {
  var history = undo.History<Draft>.new()
  for code in @earlier { history.record(Draft(try Plan.from_code(code))) }
  var draft = Draft(try Plan.from_code(@shown))
  for code in @later {
    history.record(replace(edit draft, Draft(try Plan.from_code(code))))
  }

  for _ in @later { history.undo(edit draft) }
  history
}
