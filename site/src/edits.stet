// A day's Undo and Redo, written down so that they can be saved.
import json { Json }
import extra/undo
import ./rules/cards { Plan }
import ./rules/draft { Draft }

// These are plans' codes, oldest first. Undo leads into `earlier`, and Redo into `later`.
pub data Edits { earlier: List<Text>, shown: Text, later: List<Text> }
pub Edits is Json

// A History has no list of its versions to read, and only gives them up one Undo or Redo at a time.
// So this steps through a copy of it.
pub fn Edits.new(history: undo.History<Draft>, shown: Draft) -> Edits {
  var rest = copy history, draft = copy shown, earlier = List<Text>(), later = List<Text>()
  while rest.undo(edit draft) { earlier.push(draft.plan().code()) }

  // The later versions lie beyond the one that's shown, so the way to them leads back through it.
  for _ in earlier { rest.redo(edit draft) }
  while rest.redo(edit draft) { later.push(draft.plan().code()) }
  Edits { earlier: earlier.reversed(), shown: shown.plan().code(), later }
}

pub fn Edits.led_to(self, plan: Plan) -> Bool { @shown == plan.code() }

// Returns none if a code is damaged.
pub fn Edits.history(self) -> undo.History<Draft>? {
  var history = undo.History<Draft>.new()
  for code in @earlier { history.record(Draft(try Plan.from_code(code))) }

  // A History only has something to redo once it's been undone. So the later edits are made again,
  // and then taken back.
  var draft = Draft(try Plan.from_code(@shown))
  for code in @later {
    history.record(replace(edit draft, Draft(try Plan.from_code(code))))
  }

  for _ in @later { history.undo(edit draft) }
  history
}
