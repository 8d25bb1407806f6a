import random
import test_tabs { BrowserTab, css, open_blank_tab, open_tab, role }
import ./helpers { ending_of, look_at, open_saved_game, shown_bests, shown_code, stars_by_day }

with test_tabs

fn stored(tab: BrowserTab) -> Saved { json.decode<Saved>(tab.stored(:local, "omelets") else "\{}") }

fn stored_code(tab: BrowserTab, day: Day) -> Text {
  stored(tab).plans.get(day.name) else day.managers_plan().code()
}

// A tab that the browser has frozen doesn't hear of what other tabs save.
fn save_elsewhere(tab: BrowserTab, day: Day, code: Str, is_heard: Bool) {
  var game = stored(tab)
  game.plans[day.name] = code
  tab.store(:local, "omelets", json.encode(game), is_heard: is_heard)
}

test "a tab that slept through another's routines doesn't save its old ones over them" {
  tab = open_tab("/?day=monday&plan=ek--")
  save_elsewhere(tab, :monday, "eewkkbW-iosI-cosC", false)
  tab.click("Add Serve")
  expect stored_code(tab, :monday) == "eewkkbW-iosI-cosC" and shown_code(tab) == "eewkkbW-iosI-cosC"
  expect tab.is_visible("Another tab had changed these routines, so here they are. Try that again.")
  tab.click("Add Serve")
  expect stored_code(tab, :monday) == "eewkkbWs-iosI-cosC"
}

test "a tab that slept through another day's routines keeps its next edit, and can undo it" {
  tab = open_tab("/?day=monday&plan=ek--")
  save_elsewhere(tab, :friday, "w--", false)
  tab.click("Add Serve")
  expect shown_code(tab) == "eks--" and stored_code(tab, :friday) == "w--"
  tab.click("Undo")
  expect shown_code(tab) == "ek--"
}

// What the player can do in a tab, and what another tab can do behind its back.
type Step =
  | add
  | clear_dot
  | restore
  | undo
  | redo
  | skip_to_end
  | reload
  | look(Day)
  | link(Day, code: Text)
  | elsewhere(Day, code: Text, is_heard: Bool)

fn take_step(tab: BrowserTab, step: Step) {
  match step {
    :add => tab.click("Add Serve")
    :clear_dot => tab.click("Clear Dot's routine")
    :restore => tab.click(role(:button, "Restore the manager's routines"))
    :undo => tab.press("ctrl+z")
    :redo => tab.press("ctrl+shift+z")
    :skip_to_end => tab.press("e")
    :reload => tab.reload()
    :look(day) => look_at(tab, day)
    :link(day, code) => {
      tab.visit("/?day={day.name}&plan={code}")
      if tab.is_visible("Use them") { tab.click("Use them") }
    }
    :elsewhere(day, code, is_heard) => save_elsewhere(tab, day, code, is_heard)
  }
}

fn take_steps(tab: BrowserTab, steps: [Step]) {
  for step in steps { take_step(tab, step) }
}

const edit_steps: List<Step> = [:add, :restore, :undo, :redo]

// The tab is on Monday before the steps and after them.
fn expect_nothing_lost(tab: BrowserTab, steps: [Step]) {
  (shown, monday) = (shown_code(tab), stored_code(tab, :monday))
  friday = stored_code(tab, :friday)
  take_steps(tab, steps)
  expect stored_code(tab, :friday) == friday
  after = stored_code(tab, :monday)
  if after != monday {
    expect edit_steps.has(steps[0]) and shown == monday and shown_code(tab) == after
  }

  if steps[0] == :add and shown == monday { expect after != monday }
}

test "whatever a tab has missed, it only saves over routines that it was showing" {
  set_time_limit(120s)
  openings: List<List<Step>> = [
    [:add],
    [:restore],
    [:undo],
    [:redo],
    [:look(:friday), :look(:monday)],
    [:skip_to_end],
    [:reload],
  ]
  first = openings[each(0..openings.size)]
  (day, is_heard) = (each(Day.monday, Day.friday), each(false, true))
  tab = open_tab("/?day=monday&plan=ek--")

  // These leave something to undo and something to redo.
  take_steps(tab, [:add, :undo])
  save_elsewhere(tab, day, "-w-", is_heard)
  expect_nothing_lost(tab, first)
  for step in edit_steps { expect_nothing_lost(tab, [step]) }
}

test "an edit that couldn't be saved isn't taken for another tab's, and is saved with the next" {
  tab = open_tab("/?day=monday&plan=ek--")
  tab.set_storage_full(true)
  for _ in 0..2 { tab.click("Add Serve") }
  expect shown_code(tab) == "ekss--" and stored_code(tab, :monday) == "ek--"
  tab.set_storage_full(false)
  tab.click("Add Serve")
  expect shown_code(tab) == "eksss--" and stored_code(tab, :monday) == "eksss--"
}

const minutes_button = role(:button, "Bring back the routines with the fewest minutes")
const cards_button = role(:button, "Bring back the routines with the fewest cards")

fn buttons(tab: BrowserTab) -> (Bool, Bool) {
  (tab.is_visible(minutes_button), tab.is_visible(cards_button))
}

fn brought_back(tab: BrowserTab, button: Str) -> Text {
  tab.click(button)
  shown_code(tab)
}

fn play_monday(tab: BrowserTab, code: Str) {
  take_step(tab, :link(:monday, code))
  tab.click("Skip to the end")
}

// These take 112.8 minutes with 9 cards, and 63.0 with 15.
fn win_monday_both_ways(tab: BrowserTab) {
  for code in ["ek-cosC-wbW", "eewkkbW-iosI-cosC"] { play_monday(tab, code) }
}

test "each best's routines outlast Clear, another day and a reload, and come back as an edit" {
  set_time_limit(120s)
  tab = open_tab("/")
  win_monday_both_ways(tab)
  tab.click("Clear Dot's routine")
  look_at(tab, :tuesday)
  expect buttons(tab) == (false, false)
  look_at(tab, :monday)
  tab.reload()
  expect brought_back(tab, cards_button) == "ek-cosC-wbW"
  tab.click("Step forward")
  expect brought_back(tab, minutes_button) == "eewkkbW-iosI-cosC"
  expect tab.texts(css(".figure-hurry b")) == ["0.0"]
  expect stored_code(tab, :monday) == "eewkkbW-iosI-cosC"
  for _ in 0..2 { tab.click("Undo") }
  expect shown_code(tab) == "-iosI-cosC"
  for code in ["eewkkbW-iosI-cosC", "ek-cosC-wbW", Day.monday.managers_plan().code()] {
    tab.click("Undo")
    expect shown_code(tab) == code
  }

  expect tab.is_disabled("Undo")
}

// These take 102.3 and 109.0 minutes, and the manager's lose.
test "of wins with the fewest cards the quickest is kept, and Restore and a loss change nothing" {
  set_time_limit(120s)
  tab = open_tab("/")
  win_monday_both_ways(tab)
  for code in ["-cosC-ewkbW", "ewkbW--cosC"] { play_monday(tab, code) }
  tab.click(role(:button, "Restore the manager's routines"))
  tab.click("Skip to the end")
  expect shown_bests(tab) == ["best 63.0", "best 9"]
  expect brought_back(tab, cards_button) == "-cosC-ewkbW"
  expect brought_back(tab, minutes_button) == "eewkkbW-iosI-cosC"
}

test "bringing back routines that are already showing leaves the clock, Undo and Redo alone" {
  play_monday(open_tab("/"), "ek-cosC-wbW")
  tab = open_tab("/")
  take_steps(tab, [:add, :undo, :skip_to_end])
  expect brought_back(tab, each(minutes_button, cards_button)) == "ek-cosC-wbW"
  expect tab.is_visible("Everybody ate!") and tab.is_disabled("Undo") and tab.is_enabled("Redo")
}

test "routines can be brought back by touch or by keyboard" {
  set_time_limit(120s)
  tab = open_blank_tab()
  tab.add_touch_screen()
  win_monday_both_ways(tab)
  tab.tap(cards_button)
  expect shown_code(tab) == "ek-cosC-wbW"
  tab.press_in(minutes_button, each("enter", "space"))
  expect shown_code(tab) == "eewkkbW-iosI-cosC" and tab.is_focused(minutes_button)
}

test "a best from before routines were kept has no button until a win equals it" {
  tab = open_saved_game(`{"day":"monday","plans":{},"bests":{"monday":{"ticks":630,"cards":9}}}`)
  expect tab.count(css(".days .earned")) == 3 and buttons(tab) == (false, false)
  play_monday(tab, "ek-cosCC-wbW")
  expect tab.is_visible("Everybody ate!") and buttons(tab) == (false, false)
  play_monday(tab, "ek-cosC-wbW")
  expect buttons(tab) == (false, true) and shown_bests(tab) == ["best 63.0", "best 9"]
}

// This is written out, so that a change that would lose players' routines fails here.
test "routines that were kept earlier are still read, and a damaged code only loses its button" {
  tab = open_saved_game(
    `{"bests":{"monday":{"ticks":630,"cards":9,"quickest":{"code":"eewkkbW-iosI-cosC","ticks":630,"cards":15},"thriftiest":{"code":"xyz","ticks":1128,"cards":9}}}}`
  )
  expect shown_bests(tab) == ["best 63.0", "best 9"] and buttons(tab) == (true, false)
  expect brought_back(tab, minutes_button) == "eewkkbW-iosI-cosC"
}

test "a game from before the weekend keeps all that it had, and gains the manager's weekend" {
  tab = open_saved_game(
    `{"day":"friday","plans":{"friday":"ek--W"},"bests":{"friday":{"ticks":880,"cards":14,"quickest":{"code":"ewkbW-cosC-ewkbW","ticks":880,"cards":14},"thriftiest":{"code":"ewkbW-cosC-ewkbW","ticks":880,"cards":14}}}}`
  )
  expect shown_code(tab) == "ek--W" and buttons(tab) == (true, true)
  for (day, code) in [
    (Day.saturday, "ewkpbosWP-epwkbosWP-epwkbosWP"),
    (Day.sunday, "ewkbWposP-ewkbWposP-ewkbWposP"),
  ] {
    look_at(tab, day)
    expect shown_code(tab) == code and buttons(tab) == (false, false)
    expect tab.count(css(".scoreboard .earned")) == 0 and tab.count(css(".days .earned")) == 2
  }
}

test "Saturday's two wins earn three stars, and their routines come back after a reload" {
  set_time_limit(120s)
  (short, quick) =
    ("epoksPwbW-epoksPwbW-epoksPwbW", "eewkkbWposPposP-eewkkbWposPposP-eewkkbWposPposP")
  tab = ending_of(:saturday, short)
  tab.visit("/?day=saturday&plan={quick}")
  tab.click("Use them")
  tab.click("Skip to the end")
  tab.reload()
  expect stars_by_day(tab) == [0, 0, 0, 0, 0, 3, 0] and shown_bests(tab) == ["best 69.7", "best 27"]
  expect brought_back(tab, cards_button) == short and brought_back(tab, minutes_button) == quick
  tab.click("Copy a link to these routines")
  expect (tab.copied() else "").ends_with("/?day=saturday&plan={quick}")
}

test "a win in one tab gives another its buttons" {
  (first, second) = (open_tab("/"), open_tab("/"))
  play_monday(first, "ek-cosC-wbW")
  second.click("Clear Dot's routine")
  expect brought_back(second, cards_button) == "ek-cosC-wbW" and shown_code(first) == "ek-cosC-wbW"
}

// Another tab plays each of these, and this one hears nothing of it.
fn sleep_through(tab: BrowserTab, codes: [Str]) {
  other = open_tab("/", browser: "awake")
  other.store(:local, "omelets", tab.stored(:local, "omelets"))
  for code in codes { play_monday(other, code) }
  tab.store(:local, "omelets", other.stored(:local, "omelets"), is_heard: false)
}

test "whichever of two wins a tab slept through, the better one's routines are kept" {
  set_time_limit(120s)
  (own, missed) = each(("ek-cosC-wbW", "-cosC-ewkbW"), ("-cosC-ewkbW", "ek-cosC-wbW"))
  tab = open_tab("/?day=monday&plan={own}")
  sleep_through(tab, [missed])
  expect shown_code(tab) == own
  tab.click("Skip to the end")
  tab.reload()
  expect shown_bests(tab) == ["best 102.3", "best 9"]
  for button in [minutes_button, cards_button] {
    tab.click("Clear Gus's routine")
    expect brought_back(tab, button) == "-cosC-ewkbW"
  }
}

test "a tab that slept through a better win brings back that one's routines" {
  set_time_limit(120s)
  tab = open_tab("/")
  for code in ["ek-cosC-wbW", "e--"] { play_monday(tab, code) }
  sleep_through(tab, ["-cosC-ewkbW", "e--"])
  expect brought_back(tab, cards_button) == "-cosC-ewkbW"
}

test "a win that couldn't be saved doesn't later displace a better one from another tab" {
  tab = open_tab("/?day=monday&plan=ek-cosC-wbW")
  tab.set_storage_full(true)
  tab.click("Skip to the end")
  expect buttons(tab) == (true, true)
  tab.set_storage_full(false)
  sleep_through(tab, ["-cosC-ewkbW"])
  tab.press("e")
  tab.reload()
  tab.click("Clear Gus's routine")
  expect brought_back(tab, cards_button) == "-cosC-ewkbW"
}

test "each button stays beside its best, even when the clock shows its widest figure" {
  set_time_limit(120s)
  tab = open_tab("/")
  play_monday(tab, "ek-cosC-wbW")
  for width in [320, 390, 560, 1440] {
    tab.resize(width, 900)
    for (goal, button) in [("hurry", minutes_button), ("economize", cards_button)] {
      (best, box) = (tab.bounding_box(css(".figure-{goal} small")), tab.bounding_box(button))
      expect 0.0 <= box.x - (best.x + best.width) < 10.0 and box.y < best.y
      expect min(box.width, box.height) >= 24.0
    }
  }
}

fn undo_and_redo(tab: BrowserTab) -> (Bool, Bool) {
  (tab.is_enabled("Undo"), tab.is_enabled("Redo"))
}

test "routines that Restore replaced come back after another day and a reload, and go again" {
  tab = open_tab("/?day=monday&plan=ek-cosC-wb")
  take_step(tab, :restore)
  look_at(tab, :tuesday)
  expect undo_and_redo(tab) == (false, false)
  look_at(tab, :monday)
  tab.reload()
  take_step(tab, :undo)
  expect shown_code(tab) == "ek-cosC-wb" and stored_code(tab, :monday) == "ek-cosC-wb"
  tab.reload()
  take_step(tab, :redo)
  expect shown_code(tab) == Day.monday.managers_plan().code()
  expect stored(tab).plans.keys() == ["monday"]
}

test "routines that a link replaced come back after a look at another day" {
  tab = open_tab("/?day=monday&plan=ek-cosC-wb")
  tab.visit("/?day=monday&plan=h--")
  tab.click("Use them")
  for day in [Day.tuesday, Day.monday] { look_at(tab, day) }
  take_step(tab, :undo)
  expect shown_code(tab) == "ek-cosC-wb"
}

test "a day's Undo and Redo are forgotten if another tab changes it while this one looks away" {
  tab = open_tab("/?day=monday&plan=ek--")
  take_steps(tab, [:add, :undo])
  look_at(tab, :tuesday)
  save_elsewhere(tab, :monday, "e--", each(false, true))
  look_at(tab, :monday)
  expect shown_code(tab) == "e--" and undo_and_redo(tab) == (false, false)
  tab.reload()
  expect shown_code(tab) == "e--" and undo_and_redo(tab) == (false, false)
}

// Every version of a day's routines that Undo and Redo should reach, and the one that should show.
data Versions { codes: List<Text>, at: Int = 0 }

fn Versions.shown(self) -> Text { @codes[@at] }

fn Versions.edit_to(edit self, code: Str) {
  if code == @shown() { return }
  @codes = @codes[..@at + 1] + [code]
  @at += 1
}

// With so few days and routines, steps often meet on a day, or come back to earlier routines.
const few_days = [Day.monday, Day.tuesday]
const few_codes: List<Text> = ["e--", "-h-"]

// A page is too slow for a generated parameter's hundreds of runs, so the steps come from seeds.
fn drawn_steps(seed: u64) -> List<Step> {
  var deck: List<Step> = [:clear_dot, :restore, :undo, :undo, :undo, :redo, :redo, :reload]
  for day in few_days {
    deck.extend([:look(day), :look(day)])
    for code in few_codes { deck.push(:link(day, code)) }
  }

  var rng = random.new(seed), steps = List<Step>()
  for _ in 0..30 {
    steps.push(
      if rng.below(8) == 0 {
        :elsewhere(few_days[rng.below(2)], few_codes[rng.below(2)], rng.below(2) == 0)
      } else {
        deck[rng.below(deck.size)]
      }
    )
  }

  steps
}

test "each day's Undo and Redo reach just this tab's edits since another tab's" {
  set_time_limit(120s)
  var week = Day.all.map(day => Versions { codes: [day.managers_plan().code()] })
  var day = Day.monday
  tab = open_tab("/")

  // These leave both days something to lose, and end by reaching for all that's left.
  opening: List<Step> = [:link(:tuesday, "e--"), :restore, :undo, :link(:monday, "-h-"), :restore]
  closing: List<Step> = [:look(:tuesday), :undo, :reload, :redo, :look(:monday), :redo, :undo, :add]
  for step in opening + drawn_steps(u64(each(0..4))) + closing {
    edit today = week[Int(day)]
    (dots, some(others)) = today.shown().cut('-') else panic("there are three routines")

    // An empty routine has no Clear button.
    if step != :clear_dot or not dots.is_empty() { take_step(tab, step) }
    match step {
      :add => today.edit_to("{dots}s-{others}")
      :clear_dot => today.edit_to("-{others}")
      :restore => today.edit_to(day.managers_plan().code())
      :undo => if today.at > 0 { today.at -= 1 }
      :redo => if today.at + 1 < today.codes.size { today.at += 1 }
      :skip_to_end | :reload => {}
      :look(chosen) => day = chosen
      :link(chosen, code) => {
        day = chosen
        week[Int(day)].edit_to(code)
      }
      :elsewhere(chosen, code, is_heard) => {
        if not is_heard { tab.reload() }
        edit changed = week[Int(chosen)]
        if changed.shown() != code { changed = Versions { codes: [code] } }
      }
    }

    expected = week[Int(day)]
    expect shown_code(tab) == expected.shown()
    expect undo_and_redo(tab) == (expected.at > 0, expected.at + 1 < expected.codes.size)
    expect Day.all.map(it => stored_code(tab, it)) == week.map(it => it.shown())
  }
}

test "twenty edits on each of two days can all be undone and redone, with reloads in between" {
  set_time_limit(120s)
  tab = open_tab("/")
  var written = Map<Day, List<Text>>()
  for day in [Day.monday, Day.sunday] {
    look_at(tab, day)
    for at in 0..20 {
      written.get_or_insert(day, []).push(shown_code(tab))
      take_step(tab, if at % 7 == 6 { :restore } else { :add })
    }

    written.get_or_insert(day, []).push(shown_code(tab))
  }

  for step in [Step.undo, Step.redo] {
    tab.reload()
    for day, codes in written {
      look_at(tab, day)
      for code in if step == :undo { codes[..20].reversed() } else { codes[1..] } {
        take_step(tab, step)
        expect shown_code(tab) == code
      }
    }
  }
}

test "two tabs each undo only their own edits, and lose just the day that the other changes" {
  set_time_limit(120s)
  (first, second) = (open_tab("/?day=monday&plan=e--"), open_tab("/"))
  expect shown_code(second) == "e--" and undo_and_redo(second) == (false, false)
  look_at(first, :tuesday)
  take_step(first, :add)

  // Monday ends up as the first tab left it.
  take_steps(second, [:add, :undo])
  first.reload()
  take_step(first, :undo)
  expect stored_code(first, :tuesday) == Day.tuesday.managers_plan().code()
  look_at(first, :monday)
  expect shown_code(first) == "e--" and undo_and_redo(first) == (false, false)
  expect undo_and_redo(second) == (false, true)
}

// The browser thaws the page from before the link, which has heard nothing of what came after.
test "a page that the tab goes Back to doesn't lose the edits made after it" {
  tab = open_tab("/?day=monday&plan=e--")
  later = open_tab("/?day=monday&plan=e--", browser: "later")
  later.visit("/?day=monday&plan=h--")
  later.click("Use them")
  is_undone = each(false, true)
  if is_undone { take_step(later, :undo) }
  tab.store(:local, "omelets", later.stored(:local, "omelets"), is_heard: false)
  tab.store(:session, "omelet-edits", later.stored(:session, "omelet-edits"), is_heard: false)
  if is_undone {
    take_step(tab, :redo)
    expect shown_code(tab) == "h--"
  } else {
    for _ in 0..2 { take_step(tab, :undo) }
    expect shown_code(tab) == "e--"
  }
}

test "Undo outlasts a change of day even when nothing can be saved" {
  tab = open_tab("/?day=monday&plan=ek--")
  tab.set_storage_full(true)
  take_steps(tab, [:restore, :look(:friday), :look(:monday), :undo])
  expect shown_code(tab) == "ek--" and undo_and_redo(tab) == (true, true)
}

test "saved edits are read as they were written, and damaged ones only lose their Undo" {
  (earlier, is_readable) = each((`["w--"]`, true), (`["w--","xyz"]`, false), ("7", false))
  tab = open_tab("/?day=monday&plan=ek--")
  edits_text = `{"monday":{"earlier":EARLIER,"shown":"ek--","later":["h--"]}}`
  tab.store(:session, "omelet-edits", edits_text.replace("EARLIER", earlier), is_heard: false)
  tab.reload()
  expect shown_code(tab) == "ek--" and undo_and_redo(tab) == (is_readable, is_readable)
  take_step(tab, :undo)
  expect shown_code(tab) == if is_readable { "w--" } else { "ek--" }
}
