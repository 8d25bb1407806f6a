import test_tabs { css, open_tab }
import ./helpers { ending_of }

with test_tabs

test "the page fits a phone, a tablet and a small laptop" {
  set_time_limit(120s)
  tab = open_tab("/")
  tab.click("Skip to the end")
  for width in [360, 768, 1130] {
    tab.resize(width, 800)
    expect not tab.overflows_horizontally(css("html"))
  }
}

test "all seven days, and all of a weekend's page, fit the narrowest phone" {
  set_time_limit(120s)
  tab = ending_of(:saturday, "ewkpbosWP-epwkbosWP-epwkbosWP")
  tab.resize(320, 800)
  for part in ["html", ".days", ".counts", ".tray", ".by-cook > div", ".delays > div"] {
    expect not tab.overflows_horizontally(css(part))
  }

  (days, stars) =
    (tab.bounding_boxes(css(".days [role=tab]")), tab.bounding_boxes(css(".days .stars")))
  expect days.size == 7 and days.all(day => day.x >= 0.0 and day.x + day.width <= 320.0)
  expect tab.bounding_box(css(".dot .doing span")).height
    <= tab.bounding_box(css(".dot .doing")).height
  for at, day in days { expect day.y == days[0].y and stars[at].width < day.width }
}

test "nothing that opens over the page runs off a phone's screen, or past its own margin" {
  set_time_limit(120s)
  tab = open_tab("/?day=monday&plan=e--")
  (opener, panel) = each(("How to play", ".help"), ("Hint", ".floating-panel"), ("", ".confirm"))
  if opener.is_empty() { tab.visit("/?day=monday&plan=h--") } else { tab.click(opener) }
  for width in [320, 340, 360, 390, 640] {
    tab.resize(width, 568)
    box = tab.bounding_box(css(panel))
    expect 0.0 <= box.x and box.x + box.width <= F64(width)
    expect not tab.overflows_horizontally(css("{panel}, {panel} :not(.sr-only)"))
  }
}

test "nothing that a restless player does breaks the page" {
  set_time_limit(120s)
  tab = open_tab("/")
  tab.set_frame_rate(4)
  tab.run_random_steps(80)
}
