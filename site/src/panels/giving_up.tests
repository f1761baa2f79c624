// The Give up button on a plant's tag.
import test_tabs { becomes_true, css, wait }

import ../helpers { bring_up_colony, fungus_and_leaves, game_at, tag_text, text_of }
import ../rules/games {
  between_the_verdicts, cecropia_strikes, fig_sampled_and_guava_opened, lemon_given_up_for_cecropia,
  lemon_opened, lemon_sampled, lemon_strikes,
}

with test_tabs

const rejection =
  "The foragers have rejected the lemon. The leaves already in the nest will still do harm."

test "Give up comes with the first harm, and takes the place of any Open trail" {
  set_time_limit(120s)
  (turns, before) =
    each((lemon_opened, "On trial"), (lemon_sampled, "Sample: 3 of 3 in | Open trail"))
  expect tag_text(game_at(lemon_strikes - 1, turns: turns), "lemon") == before
  tab = game_at(lemon_strikes, turns: turns, browser: "another")
  expect tag_text(tab, "lemon") == "Harmful: −24 | Give up" and tab.count(css(".give-up")) == 1
  tab.click("Give up on Lemon")
  expect tag_text(tab, "lemon") == "Rejected: −24"
}

test "giving up is free, empties the backlogs, is in the news, and is saved" {
  set_time_limit(120s)
  tab = game_at(lemon_strikes, turns: lemon_opened)
  expect fungus_and_leaves(tab) == "184 | 24 waiting | 6 waiting" and not tab.is_visible(rejection)
  tab.click("Give up on Lemon")
  expect fungus_and_leaves(tab) == "184 | 14 waiting | 0 waiting" and tab.is_visible(rejection)
  tab.reload()
  tab.set_frame_rate(4)
  bring_up_colony(tab, "Continue from day 14")
  expect tag_text(tab, "lemon") == "Rejected: −24" and text_of(tab, "#fungus") == "184"

  // The loss passes 40 when the lemon strikes again, which is no news now.
  tab.click("8×")
  wait(1s)
  expect text_of(tab, "#day") == "16 of 140" and not tab.is_visible(rejection)
  expect becomes_true(30s, () => tag_text(tab, "lemon") == "Rejected: −264")
}

test "a plant can be given up while the clock runs, which goes on running" {
  tab = game_at(lemon_strikes, turns: lemon_opened)
  tab.click("Play")
  wait(500ms)
  tab.click("Give up on Lemon")
  expect tag_text(tab, "lemon") == "Rejected: −24" and tab.is_visible(rejection)
  wait(3s)
  expect text_of(tab, ".play, #day") == "15 of 140 | Pause"
}

test "once both bitter plants are given up, the others can only be opened" {
  tab = game_at(cecropia_strikes, turns: lemon_given_up_for_cecropia)
  expect tag_text(tab, "cecropia") == "Harmful: −15 | Give up"
  tab.press_in("Give up on Cecropia", "enter")
  expect tag_text(tab, "cecropia") == "Rejected: −15" and tag_text(tab, "lemon") == "Rejected: −36"
  for plant in ["fig", "guava"] {
    expect tag_text(tab, plant) == "Must be wholesome | Open trail"
  }
}

test "no plant that's wholesome, on trial or untried has Give up" {
  tab = game_at(between_the_verdicts, turns: fig_sampled_and_guava_opened)
  expect tag_text(tab, "fig") == "Wholesome | Open trail" and tag_text(tab, "guava") == "On trial"
  for plant in ["lemon", "cecropia"] { expect tag_text(tab, plant) == "Sample | Open trail" }
  expect tab.count(css(".give-up")) == 0
}

test "Give up is disabled after the flight, and the report names both bitter plants either way" {
  set_time_limit(120s)
  gives_up = each(false, true)
  tab = game_at(139 * 24, turns: lemon_sampled)
  if gives_up { tab.click("Give up on Lemon") }
  tab.click("Skip to the flight")
  expect if gives_up {
    tag_text(tab, "lemon") == "Rejected: −36"
  } else {
    tab.is_disabled("Give up on Lemon")
  }

  expect text_of(tab, "#bitter") == "The bitter plants were the lemon and the cecropia."
}
