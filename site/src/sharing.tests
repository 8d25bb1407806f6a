import test_tabs { BrowserTab, css, open_tab }

with test_tabs

fn card_count(tab: BrowserTab) -> Int { tab.count(css(".routine .words")) }

test "a link opens its day and routines, and a reload keeps the edits made since" {
  tab = open_tab("/?day=friday&plan=ek--W")
  expect tab.has_text(css(".briefing"), "Not an egg to spare")
  expect tab.texts(css(".routine .words")) == ["Fetch eggs", "Crack", "Wash whisk"]
  tab.click("Add Serve")
  tab.reload()
  tab.click("Copy a link to these routines")
  link = tab.copied() else ""
  expect link.starts_with("http") and link.ends_with("/?day=friday&plan=eks--W")
}

test "a link asks before it replaces routines that the player wrote" {
  tab = open_tab("/")
  tab.click("Add Serve")
  tab.close()

  wary = open_tab("/?day=monday&plan=ek--")
  wary.click("Keep mine")
  expect card_count(wary) == 28
  wary.close()

  willing = open_tab("/?day=monday&plan=ek--")
  willing.click("Use them")
  expect card_count(willing) == 2
  willing.click("Undo")
  expect card_count(willing) == 28
}

test "a damaged link changes nothing, and says so" {
  tab = open_tab(each("/?day=monday&plan=ek", "/?day=someday&plan=e--", "/?plan=e--"))
  expect tab.is_visible("The routines in that link couldn't be read.") and card_count(tab) == 27
}

test "a link asks about the routines of its own day, and not those on the screen" {
  tab = open_tab("/?day=friday&plan=e--")
  tab.visit("/?day=monday&plan=ek--")
  expect card_count(tab) == 2
  tab.click("Restore the manager's routines")
  tab.visit("/?day=friday&plan=ekw--")
  tab.click("Keep mine")
  tab.click(css("[role=tab]:nth-child(5)"))
  expect card_count(tab) == 1
}

test "Go home outlasts a reload, and is h in a link" {
  tab = open_tab("/?day=friday&plan=hek-cosC-wbW")
  tab.reload()
  expect tab.texts(css(".routine.dot .words")) == ["Go home", "Fetch eggs", "Crack"]
  tab.click("Copy a link to these routines")
  expect (tab.copied() else "").ends_with("/?day=friday&plan=hek-cosC-wbW")
}
