// Keeping up with other tabs, whether this one hears of their saves or sleeps through them.
import test_tabs { BrowserTab, css, open_tab }
import ./helpers {
  best_buttons, brought_back, cards_button, look_at, minutes_button, notices, shown_bests,
  shown_code, shown_score, undo_and_redo,
}
import ./rules/days { Day }
import ./steps { Step, play_monday, save_elsewhere, stored, stored_code, take_step, take_steps }

with test_tabs

test "two tabs follow each other's edits, and neither can undo the other's" {
  (first, second) = (open_tab("/"), open_tab("/"))
  first.click("Add Serve")
  first.click("Skip to the end")
  second.click("Add Crack")
  expect shown_score(first) == ["0", "0.0", "29"] and first.is_disabled("Undo")

  first.click("Step forward")
  look_at(second, :friday)
  second.click("Add Crack")
  expect shown_score(first) == ["0", "0.1", "29"]
}

test "a tab that slept through another's routines doesn't save its old ones over them" {
  tab = open_tab("/?day=monday&plan=ek--")
  save_elsewhere(tab, :monday, "eewkkbW-iosI-cosC", false)
  tab.click("Add Serve")
  expect stored_code(tab, :monday) == "eewkkbW-iosI-cosC" and shown_code(tab) == "eewkkbW-iosI-cosC"
  expect tab.is_visible("Another tab had changed these routines, so here they are. Try that again.")
  tab.click("Add Serve")
  expect stored_code(tab, :monday) == "eewkkbWs-iosI-cosC"
}

test "a tab that slept through another day's routines keeps its next edit, and can undo it" {
  tab = open_tab("/?day=monday&plan=ek--")
  save_elsewhere(tab, :friday, "w--", false)
  tab.click("Add Serve")
  expect shown_code(tab) == "eks--" and stored_code(tab, :friday) == "w--"
  tab.click("Undo")
  expect shown_code(tab) == "ek--"
}

const edit_steps: List<Step> = [:add, :restore, :undo, :redo]

// The tab is on Monday before the steps and after them.
fn expect_nothing_lost(tab: BrowserTab, steps: [Step]) {
  (shown, monday) = (shown_code(tab), stored_code(tab, :monday))
  friday = stored_code(tab, :friday)
  take_steps(tab, steps)
  expect stored_code(tab, :friday) == friday
  after = stored_code(tab, :monday)
  if after != monday {
    expect edit_steps.has(steps[0]) and shown == monday and shown_code(tab) == after
  }

  if steps[0] == :add and shown == monday { expect after != monday }
}

test "whatever a tab has missed, it only saves over routines that it was showing" {
  set_time_limit(120s)
  openings: List<List<Step>> = [
    [:add],
    [:restore],
    [:undo],
    [:redo],
    [:look(:friday), :look(:monday)],
    [:skip_to_end],
    [:reload],
  ]
  first = openings[each(0..openings.size)]
  (day, is_heard) = (each(Day.monday, Day.friday), each(false, true))
  tab = open_tab("/?day=monday&plan=ek--")

  // These leave something to undo and something to redo.
  take_steps(tab, [:add, :undo])
  save_elsewhere(tab, day, "-w-", is_heard)
  expect_nothing_lost(tab, first)
  for step in edit_steps { expect_nothing_lost(tab, [step]) }
}

test "a day's Undo and Redo are forgotten if another tab changes it while this one looks away" {
  tab = open_tab("/?day=monday&plan=ek--")
  take_steps(tab, [:add, :undo])
  look_at(tab, :tuesday)
  save_elsewhere(tab, :monday, "e--", each(false, true))
  look_at(tab, :monday)
  expect shown_code(tab) == "e--" and undo_and_redo(tab) == (false, false)
  tab.reload()
  expect shown_code(tab) == "e--" and undo_and_redo(tab) == (false, false)
}

test "a tab keeps its Undo if its routines are changed and changed back as it sleeps" {
  tab = open_tab("/?day=monday&plan=e--")
  for code in ["w--", "e--"] { save_elsewhere(tab, :monday, code, false) }
  take_steps(tab, [:reload, :undo])
  expect shown_code(tab) == Day.monday.managers_plan().code()
}

test "two tabs each undo only their own edits, and lose just the day that the other changes" {
  set_time_limit(120s)
  (first, second) = (open_tab("/?day=monday&plan=e--"), open_tab("/"))
  expect shown_code(second) == "e--" and undo_and_redo(second) == (false, false)
  look_at(first, :tuesday)
  take_step(first, :add)

  // Monday ends up as the first tab left it.
  take_steps(second, [:add, :undo])
  first.reload()
  take_step(first, :undo)
  expect stored_code(first, :tuesday) == Day.tuesday.managers_plan().code()
  look_at(first, :monday)
  expect shown_code(first) == "e--" and undo_and_redo(first) == (false, false)
  expect undo_and_redo(second) == (false, true)
}

// The browser thaws the page from before the link, which has heard nothing of what came after.
test "a page that the tab goes Back to doesn't lose the edits made after it" {
  tab = open_tab("/?day=monday&plan=e--")
  later = open_tab("/?day=monday&plan=e--", browser: "later")
  later.visit("/?day=monday&plan=h--")
  later.click("Use them")
  is_undone = each(false, true)
  if is_undone { take_step(later, :undo) }
  tab.store(:local, "omelets", later.stored(:local, "omelets"), is_heard: false)
  tab.store(:session, "omelet-edits", later.stored(:session, "omelet-edits"), is_heard: false)
  if is_undone {
    take_step(tab, :redo)
    expect shown_code(tab) == "h--"
  } else {
    for _ in 0..2 { take_step(tab, :undo) }
    expect shown_code(tab) == "e--"
  }
}

test "a win in one tab gives another its buttons" {
  (first, second) = (open_tab("/"), open_tab("/"))
  play_monday(first, "ek-cosC-wbW")
  second.click("Clear Dot's routine")
  expect brought_back(second, cards_button) == "ek-cosC-wbW" and shown_code(first) == "ek-cosC-wbW"
}

test "a tab that wins with routines that were replaced as it slept keeps the win, and catches up" {
  tab = open_tab("/?day=monday&plan=ek-cosC-wbW")
  save_elsewhere(tab, :monday, "e--", false)
  tab.click("Skip to the end")
  best = stored(tab).bests.get("monday") else panic("the win counts")
  expect shown_bests(tab) == ["best 112.8", "best 9"]
  expect best.quickest?.code == "ek-cosC-wbW" and best.thriftiest?.code == "ek-cosC-wbW"
  expect shown_code(tab) == "e--" and stored_code(tab, :monday) == "e--"
  expect tab.count(css(".verdict")) == 0 and notices(tab).is_empty() and tab.is_disabled("Undo")
}

// Another tab plays each of these, and this one hears nothing of it.
fn sleep_through(tab: BrowserTab, codes: [Str]) {
  other = open_tab("/", browser: "awake")
  other.store(:local, "omelets", tab.stored(:local, "omelets"))
  for code in codes { play_monday(other, code) }
  tab.store(:local, "omelets", other.stored(:local, "omelets"), is_heard: false)
}

test "whichever of two wins a tab slept through, the better one's routines are kept" {
  set_time_limit(120s)
  (own, missed) = each(("ek-cosC-wbW", "-cosC-ewkbW"), ("-cosC-ewkbW", "ek-cosC-wbW"))
  tab = open_tab("/?day=monday&plan={own}")
  sleep_through(tab, [missed])
  expect shown_code(tab) == own
  tab.click("Skip to the end")
  tab.reload()
  expect shown_bests(tab) == ["best 102.3", "best 9"]
  for button in [minutes_button, cards_button] {
    tab.click("Clear Gus's routine")
    expect brought_back(tab, button) == "-cosC-ewkbW"
  }
}

test "a tab that slept through a better win brings back that one's routines" {
  set_time_limit(120s)
  tab = open_tab("/")
  for code in ["ek-cosC-wbW", "e--"] { play_monday(tab, code) }
  sleep_through(tab, ["-cosC-ewkbW", "e--"])
  expect brought_back(tab, cards_button) == "-cosC-ewkbW"
}

test "a win that couldn't be saved doesn't later displace a better one from another tab" {
  tab = open_tab("/?day=monday&plan=ek-cosC-wbW")
  tab.set_storage_full(true)
  tab.click("Skip to the end")
  expect best_buttons(tab) == (true, true)
  tab.set_storage_full(false)
  sleep_through(tab, ["-cosC-ewkbW"])
  tab.press("e")
  tab.reload()
  tab.click("Clear Gus's routine")
  expect brought_back(tab, cards_button) == "-cosC-ewkbW"
}
