import test_tabs { css, open_tab, wait }

import ../helpers { continue_game, new_game }
import ../rules/games { lemon_strikes, spendthrifts_season }

with test_tabs

test "the help explains the blight to come" {
  tab = continue_game(spendthrifts_season(lemon_strikes).save())
  tab.click("How to play")
  expect tab.has_text(css(".help"), "blight eats the rest as new fungus grows")
}

test "the help explains samples" {
  tab = new_game()
  tab.click("How to play")
  expect tab.has_text(css(".help"), "A sample is free, and fetches just 3 leaves")
}

test "the help explains giving up, and still fits a laptop" {
  tab = open_tab("/")
  tab.click("How to play")
  expect tab.has_text(
    css(".help"),
    "once it has cost 40. You can give up on it as soon as it has done harm",
  )
  tab.resize(1366, 768)
  wait(500ms)
  (button, help) = (tab.bounding_box("Back to the nest"), tab.bounding_box(css(".help")))
  expect button.y + button.height <= help.y + help.height
}
