import test_tabs { css, open_tab }

with test_tabs

test "the help gives each card's time, and names the cook who is quicker at it" {
  tab = open_tab("/")
  tab.click("How to play")
  expect tab.texts(css(".cards small"))[3..] == [
    "0.1 min",
    "0.1 min",
    "0.4 min, or 0.2 for Dot",
    "0.8 min, or 0.4 for Mei",
    "0.1 min",
    "0.1 min",
    "0.4 min, or 0.2 for Gus",
    "0.4 min, or 0.2 for Gus",
    "0.4 min, or 0.2 for Gus",
    "0.4 min, or 0.2 for Gus",
    "0.1 min",
  ]
  tab.click("Got it")
  expect tab.count(css(".cards")) == 0
}

test "the help says which of two omelets Serve takes" {
  tab = open_tab("/")
  tab.click("How to play")
  expect tab.texts(css(".cards dd"))[8]
    .contains("If two are ready, take the one that will burn first, or on a tie the iron pan's.")
}

test "the help explains the weekend, and the two cards for whichever pan" {
  tab = open_tab("/")
  tab.click("How to play")
  expect tab.has_text(css(".help ul:first-of-type"), "with their own carton, bowl and jug")
  (cards, guide) = (tab.texts(css(".cards dt")), tab.texts(css(".cards dd")))
  expect cards[4] == "Fetch any pan" and guide[4].starts_with("Wait in both pans' lines")
  expect cards[12] == "Wash pan" and guide[12].contains("If you hold both, it's the iron one.")
}

test "the help explains Go home" {
  tab = open_tab("/")
  tab.click("How to play")
  expect tab.has_text(
    css(".help ul:first-of-type"),
    "Service ends once everyone with cards has gone",
  )
  guide = tab.texts(css(".cards dd"))[13]
  expect tab.texts(css(".cards dt"))[13] == "Go home"
  expect guide.contains("Once it has none, go home") and guide.contains("a pan or the whisk does")
}

test "the cards' text in How to play fits the narrowest phone" {
  tab = open_tab("/")
  tab.resize(320, 568)
  tab.click("How to play")
  expect not tab.overflows_horizontally(css(".cards"))
}
