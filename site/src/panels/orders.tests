import test_tabs { css, wait }

import ../helpers { game_at, new_game, text_of }

with test_tabs

test "each card states its caste's price, delay and life" {
  expect new_game().texts(css(".terms")) == [
    "28 fungus · hatches in 21 days · lives 63",
    "11 fungus · hatches in 18 days · lives 56",
    "5 fungus · hatches in 14 days · lives 42",
    "8 fungus · hatches in 14 days · lives 49",
    "200 fungus · hatches in 28 days",
  ]
}

test "an order costs what its card says, and one that can't be paid for is disabled" {
  tab = new_game()
  expect text_of(tab, "#carrier .terms") == "11 fungus · hatches in 18 days · lives 56"
  expect tab.is_disabled("Order 5 cutters") and tab.is_disabled("Order 1 queen")
  tab.click("Order 5 carriers")
  tab.double_click("Order 1 cutter")
  expect text_of(tab, "#fungus") == "9"
  expect text_of(tab, ".brood") == "2 brood, next in 21d | 5 brood, next in 18d"
  expect tab.is_disabled("Order 1 carrier") and not tab.is_disabled("Order 1 hauler")
}

test "brood hatches on the day that its card gave" {
  tab = new_game()
  tab.click("Order 5 gardeners")
  tab.click("8×")
  wait(6750ms)
  expect text_of(tab, "#day, #gardener h2") == "13 of 140 | 6 gardeners"
  expect text_of(tab, ".brood") == "5 brood, next in 1d"
  wait(250ms)
  expect text_of(tab, "#workers, #day, #gardener h2") == "21 | 14 of 140 | 11 gardeners"
  expect tab.count(css(".brood")) == 0
}

test "a card's bar is as long as its backlog, and its notes count the idle" {
  // By hour 50 each cutter has dropped one leaf, which has given work to two of the five carriers.
  tab = game_at(50)
  expect text_of(tab, "#cutter li, #carrier li") == "No brood | No brood | 3 idle"

  // Four of the 14 leaves have been claimed, and two have ripened since. A full bar is 30.
  expect text_of(tab, "#cutter .figure") == "12 waiting"
  (track, bar) =
    (tab.bounding_box(css("#cutter .track")), tab.bounding_box(css("#cutter .track div")))
  expect (bar.width / track.width * 30.0).round() == 12.0
}

// This colony has savings, so its workers' buttons are disabled only by the date.
test "a caste's buttons are disabled from the first hour that it couldn't hatch by the flight" {
  set_time_limit(120s)
  (hour, castes, buttons) = each(
    (119 * 24, "0 queens", 1),
    (119 * 24 + 1, "0 cutters | 0 queens", 3),
    (122 * 24, "0 cutters | 0 queens", 3),
    (122 * 24 + 1, "0 cutters | 0 carriers | 0 queens", 5),
    (126 * 24, "0 cutters | 0 carriers | 0 queens", 5),
    (126 * 24 + 1, "0 cutters | 0 carriers | 0 gardeners | 0 haulers | 0 queens", 9),
  )
  tab = game_at(hour, seed: 35)
  expect text_of(tab, ".orders header:has(:disabled) h2") == castes
  expect tab.count(css(".orders button:disabled")) == buttons
  if hour == 119 * 24 { expect text_of(tab, "#fungus") == "252" }
  if hour == 126 * 24 + 1 { expect text_of(tab, "#fungus") == "217" }
}
