import test_tabs

import ../helpers { continue_game, stewards_save, text_of }

with test_tabs

test "after the last call, the advice says that the flight is settled" {
  tab = continue_game(stewards_save(1, 113 * 24))
  expect text_of(tab, "#workers") != "0"
  expect text_of(tab, "#advice")
    == "No more queens can be raised in time, so the size of the flight is settled. Play on, or skip to it."
  expect text_of(tab, ".adviser button") == "Skip to the flight"
}
