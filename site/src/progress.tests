import test_tabs { BrowserTab, css, open_tab, role }
import ./rules/cards { Card }
import ./rules/crew { Cook }

with test_tabs

fn shown_code(tab: BrowserTab) -> Text {
  letters = Cook.all.map(
    cook => tab.texts(css(".routine.{cook.name} .words"))
      .map(label => {
        card = Card.all.first_where(it => it.label == label) else panic("it's a card")
        "{card.letter}"
      })
      .join("")
  )
  letters.join("-")
}

fn stored(tab: BrowserTab) -> Saved { json.decode<Saved>(tab.stored(:local, "omelets") else "\{}") }

fn stored_code(tab: BrowserTab, day: Day) -> Text {
  stored(tab).plans.get(day.name) else day.managers_plan().code()
}

// A tab that the browser has frozen doesn't hear of what other tabs save.
fn save_elsewhere(tab: BrowserTab, day: Day, code: Str, is_heard: Bool) {
  var game = stored(tab)
  game.plans[day.name] = code
  tab.store(:local, "omelets", json.encode(game), is_heard: is_heard)
}

test "a tab that slept through another's routines doesn't save its old ones over them" {
  tab = open_tab("/?day=monday&plan=ek--")
  save_elsewhere(tab, :monday, "eewkkbW-iosI-cosC", false)
  tab.click("Add Serve")
  expect stored_code(tab, :monday) == "eewkkbW-iosI-cosC" and shown_code(tab) == "eewkkbW-iosI-cosC"
  expect tab.is_visible("Another tab had changed these routines, so here they are. Try that again.")
  tab.click("Add Serve")
  expect stored_code(tab, :monday) == "eewkkbWs-iosI-cosC"
}

test "a tab that slept through another day's routines keeps its next edit, and can undo it" {
  tab = open_tab("/?day=monday&plan=ek--")
  save_elsewhere(tab, :friday, "w--", false)
  tab.click("Add Serve")
  expect shown_code(tab) == "eks--" and stored_code(tab, :friday) == "w--"
  tab.click("Undo")
  expect shown_code(tab) == "ek--"
}

type Step = add | restore | undo | redo | look_at_friday | skip_to_end | reload

const edits: List<Step> = [:add, :restore, :undo, :redo]

fn take_step(tab: BrowserTab, step: Step) {
  match step {
    :add => tab.click("Add Serve")
    :restore => tab.click(role(:button, "Restore the manager's routines"))
    :undo => tab.press("ctrl+z")
    :redo => tab.press("ctrl+shift+z")
    :look_at_friday => for at in [5, 1] { tab.click(css("[role=tab]:nth-child({at})")) }
    :skip_to_end => tab.press("e")
    :reload => tab.reload()
  }
}

// The tab is on Monday before the step and after it.
fn expect_nothing_lost(tab: BrowserTab, step: Step) {
  (shown, monday) = (shown_code(tab), stored_code(tab, :monday))
  friday = stored_code(tab, :friday)
  take_step(tab, step)
  expect stored_code(tab, :friday) == friday
  after = stored_code(tab, :monday)
  if after != monday {
    expect edits.has(step) and shown == monday and shown_code(tab) == after
  }

  if step == :add and shown == monday { expect after != monday }
}

test "whatever a tab has missed, it only saves over routines that it was showing" {
  set_time_limit(120s)
  first = Step.all[each(0..Step.all.size)]
  (day, is_heard) = (each(Day.monday, Day.friday), each(false, true))
  tab = open_tab("/?day=monday&plan=ek--")

  // These leave something to undo and something to redo.
  for step in [Step.add, Step.undo] { take_step(tab, step) }
  save_elsewhere(tab, day, "-w-", is_heard)
  for step in [first] + edits { expect_nothing_lost(tab, step) }
}

test "an edit that couldn't be saved isn't taken for another tab's, and is saved with the next" {
  tab = open_tab("/?day=monday&plan=ek--")
  tab.set_storage_full(true)
  for _ in 0..2 { tab.click("Add Serve") }
  expect shown_code(tab) == "ekss--" and stored_code(tab, :monday) == "ek--"
  tab.set_storage_full(false)
  tab.click("Add Serve")
  expect shown_code(tab) == "eksss--" and stored_code(tab, :monday) == "eksss--"
}
