import test_tabs { css, open_tab }

with test_tabs

test "the keys do what the help says" {
  tab = open_tab("/")
  for (key, minutes) in [
    ("k", "0.1"), ("e", "22.2"), ("k", "22.2"), ("j", "22.1"), ("s", "0.0"), ("j", "0.0"),
  ] {
    tab.press(key)
    expect tab.texts(css(".figure-hurry b")) == [minutes]
  }

  tab.press("p")
  expect tab.is_visible("Pause")
  tab.click("Add Serve")
  tab.press("ctrl+z")
  expect tab.texts(css(".figure-economize b")) == ["27"]
  tab.press("ctrl+shift+z")
  expect tab.texts(css(".figure-economize b")) == ["28"]
}
