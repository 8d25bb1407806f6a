import test_tabs { BrowserTab, css, open_tab }
import ./rules/cards { Card }
import ./rules/crew { Cook }

with test_tabs

fn shown_code(tab: BrowserTab) -> Text {
  letters = Cook.all.map(
    cook => tab.texts(css(".routine.{cook.name} .words"))
      .map(label => {
        card = Card.all.first_where(it => it.label == label) else panic("it's a card")
        "{card.letter}"
      })
      .join("")
  )
  letters.join("-")
}

fn stored(tab: BrowserTab) -> Saved { json.decode<Saved>(tab.stored(:local, "omelets") else "\{}") }

fn stored_code(tab: BrowserTab, day: Day) -> Text {
  stored(tab).plans.get(day.name) else day.managers_plan().code()
}

// A tab that the browser has frozen doesn't hear of what other tabs save.
fn save_elsewhere(tab: BrowserTab, day: Day, code: Str, is_heard: Bool) {
  var game = stored(tab)
  game.plans[day.name] = code
  tab.store(:local, "omelets", json.encode(game), is_heard: is_heard)
}

test "a tab that slept through another's routines doesn't save its old ones over them" {
  tab = open_tab("/?day=monday&plan=ek--")
  save_elsewhere(tab, :monday, "eewkkbW-iosI-cosC", false)
  tab.click("Add Serve")
  expect stored_code(tab, :monday) == "eewkkbW-iosI-cosC" and shown_code(tab) == "eewkkbW-iosI-cosC"
}

test "a tab that slept through another day's routines keeps its next edit, and can undo it" {
  tab = open_tab("/?day=monday&plan=ek--")
  save_elsewhere(tab, :friday, "w--", false)
  tab.click("Add Serve")
  expect shown_code(tab) == "eks--" and stored_code(tab, :friday) == "w--"
  tab.click("Undo")
  expect shown_code(tab) == "ek--"
}
