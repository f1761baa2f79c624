import test_tabs { css, wait }

import ../helpers { game_at, stewards_save, tag_text, text_of }
import ../rules/games { both_bitter_opened, four_cutters, savers_turns }

with test_tabs

test "a season stops for the last call, skips to its report, and can be tried again" {
  set_time_limit(120s)
  tab = game_at(110 * 24 + 5, turns: savers_turns(1))
  tab.click("8×")
  wait(3s)
  expect text_of(tab, "#day") == "112 of 140"
  expect text_of(tab, "#advice").starts_with("Last call!")
    and not tab.is_visible("Skip to the flight")

  tab.click("Order 1 queen")
  tab.click("Play")
  tab.click("Go on without them")
  wait(250ms)
  expect tab.is_disabled("Order 1 queen")
  tab.click("Skip to the flight")
  expect text_of(tab, "#verdict") == "Too few take wing"
  par = census.queens(steward.play(1, 140 * 24).colony)
  expect text_of(tab, "#outcome")
    == "1 queen flew, and the colony needed 8. A careful steward raises {par} in forest 1."
  expect text_of(tab, "#bitter") == "The bitter plants were the lemon and the cecropia."
  expect tab.is_disabled("Play")

  tab.click("Try this forest again")
  wait(1s)
  expect text_of(tab, "header dd") == "120 | 0 | 16 | 0 of 140"
}

test "a colony that has died out needn't wait, and its accounts add up" {
  tab = game_at(105 * 24, turns: four_cutters)
  expect text_of(tab, "#advice").starts_with("The last worker has died")
  tab.click("Skip to the flight")
  expect text_of(tab, "#verdict") == "The sky stays empty" and tab.is_disabled("Open trail to Fig")
  expect text_of(tab, ".report dt")
    == "All the fungus you had | 6 cutters | 5 carriers | 6 gardeners | 3 haulers | 0 queens | Lost to blight | Lost to mold | Left over"
  amounts = tab.texts(css(".report dd")).filter_map(amount => amount.replace(",", "").to_int())
  expect amounts[1..7] == [168, 55, 30, 24, 0, 0] and amounts[8] == 0
  expect amounts[0] == amounts[1..].sum()
}

test "the report's blight is the sum of what the plants' tags say" {
  set_time_limit(120s)

  // The steward would never open these.
  tab = game_at(130 * 24, turns: both_bitter_opened + stewards_save(1, 130 * 24).turns)
  tab.click("Skip to the flight")
  losses =
    tab.texts(css(".rejected span")).filter_map(tag => tag.replace("Rejected: −", "").to_int())
  expect losses.size == 2 and tab.texts(css(".report dd"))[6] == losses.sum().with_commas()
}

test "a season that ends with blight to come reports only what it ate, and still adds up" {
  tab = game_at(139 * 24, turns: both_bitter_opened)
  tab.click("Skip to the flight")
  losses =
    tab.texts(css(".rejected span")).filter_map(tag => tag.replace("Rejected: −", "").to_int())
  expect losses.sum() == 528 and text_of(tab, "#blight") == "Blight will eat the next 48"
  amounts = tab.texts(css(".report dd")).filter_map(amount => amount.replace(",", "").to_int())
  expect amounts[6] == 528 - 48 and amounts[8] == 0
  expect amounts[0] == amounts[1..].sum()
}

test "the report names bitter plants that were never tried, and their tags don't learn of it" {
  set_time_limit(120s)
  tab = game_at(139 * 24, seed: 35)
  tab.click("Skip to the flight")
  amounts = tab.texts(css(".report dd"))
  expect amounts[0] == "749" and amounts[7] == "437" and amounts[8] == "147"
  expect text_of(tab, "#bitter") == "The bitter plants were the guava and the lemon."
  for plant in ["cecropia", "guava", "lemon", "fig"] {
    expect tag_text(tab, plant) == "Sample | Open trail"
  }

  expect tab.count(css(".strange button:disabled")) == 8
  tab.click("Another forest")
  expect text_of(tab, "aside button") == "Start a new colony | How to play"
}
