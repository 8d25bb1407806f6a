import test_tabs { css, open_tab, wait }

with test_tabs

test "service runs by itself, and stops while it's paused" {
  tab = open_tab("/")
  tab.set_frame_rate(10)
  expect tab.texts(css("time")) == ["9:40"]
  tab.click("Open the diner")
  wait(3s)
  tab.click("Pause")
  expect tab.texts(css("time")) == ["9:43"]
  wait(3s)
  expect tab.texts(css("time")) == ["9:43"]

  tab.click("20×")
  tab.click("Carry on")
  wait(3s)
  expect tab.texts(css("time")) == ["10:02"] and tab.is_disabled("Step forward")
  tab.click("Watch again")
  expect tab.texts(css("time")) == ["9:40"] and tab.is_visible("Pause")
}

test "service doesn't leap ahead while the tab is hidden" {
  tab = open_tab("/")
  tab.set_frame_rate(10)
  tab.click("Open the diner")
  wait(1s)
  tab.hide()
  wait(1m)
  tab.show()
  wait(1s)
  expect tab.texts(css("time")) == ["9:42"]
}
