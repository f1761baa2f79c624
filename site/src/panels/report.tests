import test_tabs { wait }

import ../helpers { new_game, text_of }

with test_tabs

test "a season stops for the last call, skips to its report, and can be tried again" {
  set_time_limit(180s)
  tab = new_game()
  tab.click("8×")
  wait(58s)
  expect text_of(tab, "#fungus, #day") == "222 | 112 of 140"
  expect text_of(tab, "#advice").starts_with("Last call!") and not tab.is_visible("Skip to the end")

  tab.click("Order 1 queen")
  tab.click("Skip to the end")
  expect text_of(tab, "#verdict") == "Too few take wing"
  expect text_of(tab, "#outcome")
    == "1 queen flew, and the colony needed 8. A careful steward raises 11 in forest 1."
  expect text_of(tab, "#bitter") == "The bitter plants were the lemon and the cecropia."
  expect tab.is_disabled("Play") and tab.is_disabled("Open trail to Fig")

  tab.click("Try this forest again")
  wait(1s)
  expect text_of(tab, "header dd") == "120 | 0 | 16 | 0 of 140"
}
