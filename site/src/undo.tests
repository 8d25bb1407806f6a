// Each day's Undo and Redo, through changes of day, links and reloads.
import random
import test_tabs { css, open_tab }
import ./helpers { look_at, shown_cards, shown_code, undo_and_redo }
import ./rules/crew { Cook }
import ./rules/days { Day }
import ./steps { Step, stored, stored_code, take_step, take_steps }

with test_tabs

test "an edit can be undone and redone, and restoring twice is one edit" {
  tab = open_tab("/")
  for cook in Cook.all { tab.click("Clear {cook.label}'s routine") }
  tab.click("Restore the manager's routines")
  tab.click("Restore the manager's routines")
  expect shown_cards(tab, :mei).size == 9
  tab.click("Undo")
  expect shown_cards(tab, :mei).is_empty()
  tab.click("Redo")
  expect shown_cards(tab, :mei).size == 9 and tab.is_disabled("Redo")
}

test "undo and redo are edits too, which turn back the clock and are saved" {
  tab = open_tab("/")
  tab.click("Add Serve")
  steps: List<Text> = if each(false, true) { ["Undo", "Redo"] } else { ["Undo"] }
  for step in steps {
    tab.click("Step forward")
    tab.click(step)
    expect tab.texts(css(".figure-hurry b")) == ["0.0"]
  }

  tab.reload()
  expect shown_cards(tab, :dot).size == if steps.size == 2 { 10 } else { 9 }
}

test "routines that Restore replaced come back after another day and a reload, and go again" {
  tab = open_tab("/?day=monday&plan=ek-cosC-wb")
  take_step(tab, :restore)
  look_at(tab, :tuesday)
  expect undo_and_redo(tab) == (false, false)
  look_at(tab, :monday)
  tab.reload()
  take_step(tab, :undo)
  expect shown_code(tab) == "ek-cosC-wb" and stored_code(tab, :monday) == "ek-cosC-wb"
  tab.reload()
  take_step(tab, :redo)
  expect shown_code(tab) == Day.monday.managers_plan().code()
  expect stored(tab).plans.keys() == ["monday"]
}

test "routines that a link replaced come back after a look at another day" {
  tab = open_tab("/?day=monday&plan=ek-cosC-wb")
  tab.visit("/?day=monday&plan=h--")
  tab.click("Use them")
  for day in [Day.tuesday, Day.monday] { look_at(tab, day) }
  take_step(tab, :undo)
  expect shown_code(tab) == "ek-cosC-wb"
}

test "routines that a link replaced come back even if another day was on the screen" {
  tab = open_tab("/?day=friday&plan=e--")
  tab.visit("/?day=monday&plan=ek--")
  tab.visit("/?day=friday&plan=h--")
  tab.click("Use them")
  tab.click("Undo")
  expect tab.has_text(css(".briefing"), "Not an egg to spare") and shown_code(tab) == "e--"
  expect stored_code(tab, :monday) == "ek--"
}

test "twenty edits on each of two days can all be undone and redone, with reloads in between" {
  set_time_limit(120s)
  tab = open_tab("/")
  var written = Map<Day, List<Text>>()
  for day in [Day.monday, Day.sunday] {
    look_at(tab, day)
    for at in 0..20 {
      written.get_or_insert(day, []).push(shown_code(tab))
      take_step(tab, if at % 7 == 6 { :restore } else { :add })
    }

    written.get_or_insert(day, []).push(shown_code(tab))
  }

  for step in [Step.undo, Step.redo] {
    tab.reload()
    for day, codes in written {
      look_at(tab, day)
      for code in if step == :undo { codes[..20].reversed() } else { codes[1..] } {
        take_step(tab, step)
        expect shown_code(tab) == code
      }
    }
  }
}

test "Undo outlasts a change of day even when nothing can be saved" {
  tab = open_tab("/?day=monday&plan=ek--")
  tab.set_storage_full(true)
  take_steps(tab, [:restore, :look(:friday), :look(:monday), :undo])
  expect shown_code(tab) == "ek--" and undo_and_redo(tab) == (true, true)
}

test "saved edits are read as they were written, and damaged ones only lose their Undo" {
  (earlier, is_readable) = each((`["w--"]`, true), (`["w--","xyz"]`, false), ("7", false))
  tab = open_tab("/?day=monday&plan=ek--")
  edits_text = `{"monday":{"earlier":EARLIER,"shown":"ek--","later":["h--"]}}`
  tab.store(:session, "omelet-edits", edits_text.replace("EARLIER", earlier), is_heard: false)
  tab.reload()
  expect shown_code(tab) == "ek--" and undo_and_redo(tab) == (is_readable, is_readable)
  take_step(tab, :undo)
  expect shown_code(tab) == if is_readable { "w--" } else { "ek--" }
}

// Every version of a day's routines that Undo and Redo should reach, and the one that should show.
data Versions { codes: List<Text>, at: Int = 0 }

fn Versions.shown(self) -> Text { @codes[@at] }

fn Versions.edit_to(edit self, code: Str) {
  if code == @shown() { return }
  @codes = @codes[..@at + 1] + [code]
  @at += 1
}

// With so few days and routines, steps often meet on a day, or come back to earlier routines.
const few_days = [Day.monday, Day.tuesday]
const few_codes: List<Text> = ["e--", "-h-"]

// A page is too slow for a generated parameter's hundreds of runs, so the steps come from seeds.
fn drawn_steps(seed: u64) -> List<Step> {
  var deck: List<Step> = [:clear_dot, :restore, :undo, :undo, :undo, :redo, :redo, :reload]
  for day in few_days {
    deck.extend([:look(day), :look(day)])
    for code in few_codes { deck.push(:link(day, code)) }
  }

  var rng = random.new(seed), steps = List<Step>()
  for _ in 0..30 {
    steps.push(
      if rng.below(8) == 0 {
        :elsewhere(few_days[rng.below(2)], few_codes[rng.below(2)], rng.below(2) == 0)
      } else {
        deck[rng.below(deck.size)]
      }
    )
  }

  steps
}

test "each day's Undo and Redo reach just this tab's edits since another tab's" {
  set_time_limit(120s)
  var week = Day.all.map(day => Versions { codes: [day.managers_plan().code()] })
  var day = Day.monday
  tab = open_tab("/")

  // These leave both days something to lose, and end by reaching for all that's left.
  opening: List<Step> = [:link(:tuesday, "e--"), :restore, :undo, :link(:monday, "-h-"), :restore]
  closing: List<Step> = [:look(:tuesday), :undo, :reload, :redo, :look(:monday), :redo, :undo, :add]
  for step in opening + drawn_steps(u64(each(0..4))) + closing {
    edit today = week[Int(day)]
    (dots, some(others)) = today.shown().cut('-') else panic("there are three routines")

    // An empty routine has no Clear button.
    if step != :clear_dot or not dots.is_empty() { take_step(tab, step) }
    match step {
      :add => today.edit_to("{dots}s-{others}")
      :clear_dot => today.edit_to("-{others}")
      :restore => today.edit_to(day.managers_plan().code())
      :undo => if today.at > 0 { today.at -= 1 }
      :redo => if today.at + 1 < today.codes.size { today.at += 1 }
      :skip_to_end | :reload => {}
      :look(chosen) => day = chosen
      :link(chosen, code) => {
        day = chosen
        week[Int(day)].edit_to(code)
      }
      :elsewhere(chosen, code, is_heard) => {
        if not is_heard { tab.reload() }
        edit changed = week[Int(chosen)]
        if changed.shown() != code { changed = Versions { codes: [code] } }
      }
    }

    expected = week[Int(day)]
    expect shown_code(tab) == expected.shown()
    expect undo_and_redo(tab) == (expected.at > 0, expected.at + 1 < expected.codes.size)
    expect Day.all.map(it => stored_code(tab, it)) == week.map(it => it.shown())
  }
}
