// The Give up button on a plant's tag.
import test_tabs { BrowserTab, becomes_true, css, wait }

import ../helpers { bring_up_colony, game_at, open_with, tag_text, text_of }
import ../rules/games {
  at, between_the_verdicts, cecropia_strikes, fig_sampled_and_guava_opened,
  lemon_given_up_for_cecropia, lemon_opened, lemon_sampled, lemon_sampled_late, lemon_strikes,
}

with test_tabs

const rejection =
  "The foragers have rejected the lemon. The leaves already in the nest will still do harm."

fn figures(tab: BrowserTab) -> Text { text_of(tab, "#fungus, #cutter .figure, #carrier .figure") }

test "Give up comes with the first harm, and takes the place of any Open trail" {
  set_time_limit(120s)
  (turns, before) =
    each((lemon_opened, "On trial"), (lemon_sampled, "Sample: 3 of 3 in | Open trail"))
  expect tag_text(game_at(lemon_strikes - 1, turns: turns), "lemon") == before
  tab = game_at(lemon_strikes, turns: turns, browser: "another")
  expect tag_text(tab, "lemon") == "Harmful: −24 | Give up" and tab.count(css(".give-up")) == 1
  tab.click("Give up on Lemon")
  expect tag_text(tab, "lemon") == "Rejected: −24"
}

test "giving up is free, empties the backlogs, is in the news, and is saved" {
  set_time_limit(120s)
  tab = game_at(lemon_strikes, turns: lemon_opened)
  expect figures(tab) == "184 | 24 waiting | 6 waiting" and not tab.is_visible(rejection)
  tab.click("Give up on Lemon")
  expect figures(tab) == "184 | 14 waiting | 0 waiting" and tab.is_visible(rejection)
  tab.reload()
  tab.set_frame_rate(4)
  bring_up_colony(tab, "Continue from day 14")
  expect tag_text(tab, "lemon") == "Rejected: −24" and text_of(tab, "#fungus") == "184"

  // The loss passes 40 when the lemon strikes again, which is no news now.
  tab.click("8×")
  wait(1s)
  expect text_of(tab, "#day") == "16 of 140" and not tab.is_visible(rejection)
  expect becomes_true(30s, () => tag_text(tab, "lemon") == "Rejected: −264")
}

test "a plant can be given up while the clock runs, which goes on running" {
  tab = game_at(lemon_strikes, turns: lemon_opened)
  tab.click("Play")
  wait(500ms)
  tab.click("Give up on Lemon")
  expect tag_text(tab, "lemon") == "Rejected: −24" and tab.is_visible(rejection)
  wait(3s)
  expect text_of(tab, ".play, #day") == "15 of 140 | Pause"
}

test "a click or tap on Give up does nothing in the first half second" {
  set_time_limit(120s)
  is_phone = each(false, true)
  tab = game_at(lemon_strikes, turns: lemon_opened)
  if is_phone { tab.resize(360, 740) }
  tab.click("Title screen")
  tab.click("Continue from day 14")
  for (pause, shown) in [(490ms, "Harmful: −24 | Give up"), (20ms, "Rejected: −24")] {
    wait(pause)
    if is_phone { tab.tap("Give up on Lemon") } else { tab.click("Give up on Lemon") }
    expect tag_text(tab, "lemon") == shown
  }
}

test "once both bitter plants are given up, the others can only be opened" {
  tab = game_at(cecropia_strikes, turns: lemon_given_up_for_cecropia)
  expect tag_text(tab, "cecropia") == "Harmful: −15 | Give up"
  tab.press_in("Give up on Cecropia", "enter")
  expect tag_text(tab, "cecropia") == "Rejected: −15" and tag_text(tab, "lemon") == "Rejected: −36"
  for plant in ["fig", "guava"] {
    expect tag_text(tab, plant) == "Must be wholesome | Open trail"
  }
}

test "no plant that's wholesome, on trial or untried has Give up" {
  tab = game_at(between_the_verdicts, turns: fig_sampled_and_guava_opened)
  expect tag_text(tab, "fig") == "Wholesome | Open trail" and tag_text(tab, "guava") == "On trial"
  for plant in ["lemon", "cecropia"] { expect tag_text(tab, plant) == "Sample | Open trail" }
  expect tab.count(css(".give-up")) == 0
}

test "an earlier save that opened such a plant continues as it did" {
  set_time_limit(120s)
  (hour, shown) = each((20 * 24, "255 | On trial"), (60 * 24, "237 | Rejected: −216"))
  turns = lemon_sampled_late + [at(20 * 24, :open_trail(:lemon))]
  tab = game_at(hour, turns: turns)
  expect text_of(tab, "#fungus, #lemon span, #lemon button") == shown
}

test "an earlier save in which a harmful plant was opened continues, and can give up on it" {
  tab = open_with(
    `{"season":{"version":1,"seed":1,"turns":[{"hour":0,"move":{"sample":"lemon"}},{"hour":480,"move":{"open_trail":"lemon"}}],"hour":720},"best_flight":0}`
  )
  bring_up_colony(tab, "Continue from day 30")
  expect tag_text(tab, "lemon") == "Harmful: −36 | Give up"
    and figures(tab) == "404 | 23 waiting | 3 waiting"
  tab.click("Give up on Lemon")
  expect tag_text(tab, "lemon") == "Rejected: −36"
    and figures(tab) == "404 | 11 waiting | 1 waiting"
}

test "Give up is disabled after the flight, and the report names both bitter plants either way" {
  set_time_limit(120s)
  gives_up = each(false, true)
  tab = game_at(139 * 24, turns: lemon_sampled)
  if gives_up { tab.click("Give up on Lemon") }
  tab.click("Skip to the flight")
  expect if gives_up {
    tag_text(tab, "lemon") == "Rejected: −36"
  } else {
    tab.is_disabled("Give up on Lemon")
  }

  expect text_of(tab, "#bitter") == "The bitter plants were the lemon and the cecropia."
}
