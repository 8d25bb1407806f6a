// The steps from which the tests of saving, Undo and other tabs build a player's session.
import json
import test_tabs { BrowserTab, role }
import ./helpers { look_at }
import ./progress { Saved }
import ./rules/days { Day }

// What the player can do in a tab, and what another tab can do behind its back.
pub type Step =
  | add
  | clear_dot
  | restore
  | undo
  | redo
  | skip_to_end
  | reload
  | look(Day)
  | link(Day, code: Text)
  | elsewhere(Day, code: Text, is_heard: Bool)

pub fn take_step(tab: BrowserTab, step: Step) {
  match step {
    :add => tab.click("Add Serve")
    :clear_dot => tab.click("Clear Dot's routine")
    :restore => tab.click(role(:button, "Restore the manager's routines"))
    :undo => tab.press("ctrl+z")
    :redo => tab.press("ctrl+shift+z")
    :skip_to_end => tab.press("e")
    :reload => tab.reload()
    :look(day) => look_at(tab, day)
    :link(day, code) => {
      tab.visit("/?day={day.name}&plan={code}")
      if tab.is_visible("Use them") { tab.click("Use them") }
    }
    :elsewhere(day, code, is_heard) => save_elsewhere(tab, day, code, is_heard)
  }
}

pub fn take_steps(tab: BrowserTab, steps: [Step]) {
  for step in steps { take_step(tab, step) }
}

pub fn play_monday(tab: BrowserTab, code: Str) {
  take_step(tab, :link(:monday, code))
  tab.click("Skip to the end")
}

pub fn stored(tab: BrowserTab) -> Saved {
  json.decode<Saved>(tab.stored(:local, "omelets") else "\{}")
}

pub fn stored_code(tab: BrowserTab, day: Day) -> Text {
  stored(tab).plans.get(day.name) else day.managers_plan().code()
}

// A tab that the browser has frozen doesn't hear of what other tabs save.
pub fn save_elsewhere(tab: BrowserTab, day: Day, code: Str, is_heard: Bool) {
  var game = stored(tab)
  game.plans[day.name] = code
  tab.store(:local, "omelets", json.encode(game), is_heard: is_heard)
}
