import test_tabs { BrowserTab, css, open_tab, role }
import ./rules/cards { Card }
import ./rules/crew { Cook }

with test_tabs

fn shown_code(tab: BrowserTab) -> Text {
  letters = Cook.all.map(
    cook => tab.texts(css(".routine.{cook.name} .words"))
      .map(label => {
        card = Card.all.first_where(it => it.label == label) else panic("it's a card")
        "{card.letter}"
      })
      .join("")
  )
  letters.join("-")
}

fn stored(tab: BrowserTab) -> Saved { json.decode<Saved>(tab.stored(:local, "omelets") else "\{}") }

fn stored_code(tab: BrowserTab, day: Day) -> Text {
  stored(tab).plans.get(day.name) else day.managers_plan().code()
}

// A tab that the browser has frozen doesn't hear of what other tabs save.
fn save_elsewhere(tab: BrowserTab, day: Day, code: Str, is_heard: Bool) {
  var game = stored(tab)
  game.plans[day.name] = code
  tab.store(:local, "omelets", json.encode(game), is_heard: is_heard)
}

test "a tab that slept through another's routines doesn't save its old ones over them" {
  tab = open_tab("/?day=monday&plan=ek--")
  save_elsewhere(tab, :monday, "eewkkbW-iosI-cosC", false)
  tab.click("Add Serve")
  expect stored_code(tab, :monday) == "eewkkbW-iosI-cosC" and shown_code(tab) == "eewkkbW-iosI-cosC"
}

test "a tab that slept through another day's routines keeps its next edit, and can undo it" {
  tab = open_tab("/?day=monday&plan=ek--")
  save_elsewhere(tab, :friday, "w--", false)
  tab.click("Add Serve")
  expect shown_code(tab) == "eks--" and stored_code(tab, :friday) == "w--"
  tab.click("Undo")
  expect shown_code(tab) == "ek--"
}

type Edit = add | restore | undo | redo

// With only two days, the tabs are often on the same one.
type TwoDays = Day where it is :monday | :tuesday

type Step =
  | change(Edit)
  | go_to(TwoDays)
  | skip_to_end
  | reload
  | elsewhere(TwoDays, Card, is_heard: Bool)

fn take_step(tab: BrowserTab, step: Step) {
  match step {
    :change(:add) => tab.click("Add Serve")
    :change(:restore) => tab.click(role(:button, "Restore the manager's routines"))
    :change(:undo) => tab.press("ctrl+z")
    :change(:redo) => tab.press("ctrl+shift+z")
    :go_to(day) => tab.click(css("[role=tab]:nth-child({Int(day) + 1})"))
    :skip_to_end => tab.press("e")
    :reload => tab.reload()
    :elsewhere(day, card, is_heard) => save_elsewhere(tab, day, "-{card.letter}-", is_heard)
  }
}

fn shown_day(tab: BrowserTab) -> Day {
  Day.all.first_where(day => tab.has_text(css(".briefing"), day.title)) else panic("one is shown")
}

type Steps = List<Step> where it.size <= 12

test "whatever a tab has missed, it only saves over routines that it was showing" (steps: Steps) {
  set_time_limit(120s)
  tab = open_tab("/?day=monday&plan=ek--")
  for step in steps {
    (day, shown) = (shown_day(tab), shown_code(tab))
    before = Day.all.map(it => stored_code(tab, it))
    take_step(tab, step)
    if step is :elsewhere(_, _, _) { continue }
    for other in Day.all {
      may_replace = step is :change(_) and other == day and before[Int(day)] == shown
      expect may_replace or stored_code(tab, other) == before[Int(other)]
    }

    // What's just been saved is what's shown, and a tab that's up to date can always edit.
    after = stored_code(tab, day)
    if after != before[Int(day)] { expect shown_code(tab) == after }
    if step == :change(:add) and before[Int(day)] == shown {
      (dot, others) = shown.cut('-')
      expect dot.size == 16 or shown_code(tab) == "{dot}s-{others else ""}"
    }
  }
}
