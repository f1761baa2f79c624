// The clock, and its stop for the last call.
import test_tabs { css, wait }

import ./helpers { game_at, new_game, text_of }
import ./rules/games { savers_turns }

with test_tabs

test "a day takes four seconds, less at a higher speed, and none pass in a pause" {
  tab = new_game()
  tab.click("Play")
  wait(9s)
  expect text_of(tab, "#day") == "2 of 140"
  tab.click("8×")
  wait(2s)
  tab.click("Pause")
  wait(3s)
  expect text_of(tab, "#day") == "6 of 140"
}

test "a hidden tab's game doesn't jump ahead when it's shown again" {
  tab = new_game()
  tab.click("Play")
  wait(5s)
  tab.hide()
  wait(60s)
  tab.show()
  wait(1s)
  expect text_of(tab, "#day") == "1 of 140"
}

test "the clock stops at the flight, even at full speed" {
  set_time_limit(120s)
  tab = game_at(139 * 24 + 5)
  tab.click("8×")
  wait(2s)
  expect text_of(tab, "#day, #verdict") == "140 of 140 | The sky stays empty"
  tab.reload()
  expect text_of(tab, "aside button") == "Start a new colony | How to play"
}

test "a player who reaches for Pause just as the last call stops the clock still gets the queens" {
  set_time_limit(120s)
  tab = game_at(days(111), turns: savers_turns(1))
  tab.click("8×")
  wait(1s)
  tab.press("p")
  wait(250ms)
  tab.press("escape")
  tab.press("5")
  expect text_of(tab, "#queen .figure") == "1 of 8"
}

test "nothing starts the clock at the last call without asking, while a queen can be had" {
  set_time_limit(120s)
  tab = game_at(days(112), turns: savers_turns(1))
  savings = text_of(tab, "#fungus")
  for control in tab.texts(css(".controls button:not(.icon)")) {
    tab.click(control)
    wait(500ms)
    expect tab.is_visible("Go on without them")
    tab.click("Cancel")
  }

  for key in ["p", "s"] {
    tab.press(key)
    wait(500ms)
    expect tab.is_visible("Go on without them")
    tab.press("escape")
  }

  wait(500ms)
  expect text_of(tab, "#fungus") == savings and tab.is_enabled("Order 1 queen")

  // Once the savings are spent, there's nothing to ask.
  while tab.is_enabled("Order 1 queen") { tab.press("5") }
  tab.click("8×")
  wait(750ms)
  expect text_of(tab, "#day, #queen .figure") == "113 of 140 | 16 of 8"
}
