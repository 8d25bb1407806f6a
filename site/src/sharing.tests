import test_tabs { css, open_tab }
import ./helpers { look_at, shown_cards, shown_code }

with test_tabs

test "a link opens its day and routines, and a reload keeps the edits made since" {
  tab = open_tab("/?day=friday&plan=ek--W")
  expect tab.has_text(css(".briefing"), "Not an egg to spare")
  expect shown_code(tab) == "ek--W"
  tab.click("Add Serve")
  tab.reload()
  tab.click("Copy a link to these routines")
  link = tab.copied() else ""
  expect link.starts_with("http") and link.ends_with("/?day=friday&plan=eks--W")
}

test "a link asks before it replaces routines that the player wrote" {
  tab = open_tab("/")
  tab.click("Add Serve")
  tab.close()

  wary = open_tab("/?day=monday&plan=ek--")
  wary.click("Keep mine")
  expect shown_code(wary) == "ekiwbosWIs-ewkbWcosC-ekwbiWosI"
  wary.close()

  willing = open_tab("/?day=monday&plan=ek--")
  willing.click("Use them")
  expect shown_code(willing) == "ek--"
  willing.click("Undo")
  expect shown_code(willing) == "ekiwbosWIs-ewkbWcosC-ekwbiWosI"
}

test "a damaged link changes nothing, and says so" {
  tab = open_tab(each("/?day=monday&plan=ek", "/?day=someday&plan=e--", "/?plan=e--"))
  expect tab.is_visible("The routines in that link couldn't be read.")
  expect shown_code(tab) == Day.monday.managers_plan().code()
}

test "a link asks about the routines of its own day, and not those on the screen" {
  tab = open_tab("/?day=friday&plan=e--")
  tab.visit("/?day=monday&plan=ek--")
  expect shown_code(tab) == "ek--"
  tab.click("Restore the manager's routines")
  tab.visit("/?day=friday&plan=ekw--")
  tab.click("Keep mine")
  look_at(tab, :friday)
  expect shown_code(tab) == "e--"
}

test "Go home outlasts a reload, and is h in a link" {
  tab = open_tab("/?day=friday&plan=hek-cosC-wbW")
  tab.reload()
  expect shown_cards(tab, :dot) == ["Go home", "Fetch eggs", "Crack"]
  tab.click("Copy a link to these routines")
  expect (tab.copied() else "").ends_with("/?day=friday&plan=hek-cosC-wbW")
}
