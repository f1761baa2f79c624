import test_tabs { BrowserTab, css, wait }

import ../helpers { new_game, text_of }

with test_tabs

fn point_at_day(tab: BrowserTab, day: F64) {
  tab.point_at(css(".strip"), tab.bounding_box(css(".strip")).width * day / 140.0, 40.0)
}

test "the almanac counts an order from the day that it hatches until the day that it dies" {
  tab = new_game()
  tab.click("Order 5 carriers")
  expect text_of(tab, "#almanac-day, .count b") == "On day 22 | 2 | 10 | 6 | 3"
  point_at_day(tab, 17.0)
  expect text_of(tab, "#almanac-day, .count b") == "On day 17 | 2 | 5 | 6 | 3"
  point_at_day(tab, 73.0)
  expect text_of(tab, "#almanac-day, .count b") == "On day 73 | 0 | 5 | 0 | 0"
  point_at_day(tab, 74.0)
  expect text_of(tab, "#almanac-day, .count b") == "On day 74 | 0 | 0 | 0 | 0"
  tab.hover(css("h1"))
  expect text_of(tab, "#almanac-day") == "On day 22"
}

// Returns false if Tab doesn't get there.
fn tab_into_almanac(tab: BrowserTab) -> Bool {
  for _ in 0..40 {
    tab.press("tab")
    if tab.count(css(".strip:focus-within")) == 1 { return true }
  }

  false
}

test "the arrow keys choose the almanac's day" {
  tab = new_game()
  tab.click("Order 5 carriers")
  expect tab_into_almanac(tab)
  for _ in 0..5 { tab.press("left") }
  expect text_of(tab, "#almanac-day, .count b") == "On day 17 | 2 | 5 | 6 | 3"
  tab.press("right")
  expect text_of(tab, "#almanac-day, .count b") == "On day 18 | 2 | 10 | 6 | 3"

  // The shortcuts still work, and the day goes back once the focus has left.
  tab.press("1")
  tab.press("tab")
  expect text_of(tab, "#almanac-day, .count b") == "On day 22 | 3 | 10 | 6 | 3"
}

test "all through the season, the keys show just what the pointer does" {
  set_time_limit(120s)
  tab = new_game()
  tab.click("Order 5 carriers")
  pointed = List.filled_by(21, week => {
    point_at_day(tab, (F64(7 * week)).clamp(0.2, 139.8))
    text_of(tab, "#almanac-day, .count b")
  })

  tab.hover(css("h1"))
  expect tab_into_almanac(tab)
  tab.press("home")
  for figures in pointed {
    expect text_of(tab, "#almanac-day, .count b") == figures
    for _ in 0..7 { tab.press("right") }
  }

  expect text_of(tab, "#almanac-day") == "On day 140"
}

test "it draws each caste's hill from its own ants, and each stripe from its own backlog" {
  tab = new_game()
  tab.click("Order 1 cutter")
  expect tab.attribute(css("#row-cut path"), "d")
    == "M0 16H0V12.3H21V10.4H60V12.3H63V14.1H84V16.0H141V16Z"
  expect tab.attribute(css("#row-cut rect"), "opacity") == "0.7"
  expect tab.attribute(css("#row-tend rect"), "opacity") == "0"
  tab.click("8×")
  wait(2s)
  expect tab.count(css("#row-cut rect")) == 5
}

test "it shows the forest's puddles on their days" {
  tab = new_game()
  expect text_of(tab, ".puddles > span") == "east | west | both | west"

  // The first lasts from day 21 to day 37.
  (strip, first) =
    (tab.bounding_box(css(".strip")), tab.bounding_box(css(".puddles > :first-child")))
  expect ((first.x - strip.x) / strip.width * 140.0).round() == 21.0
  expect (first.width / strip.width * 140.0).round() == 16.0
}
