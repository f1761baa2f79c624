// Only one tab plays at a time.
import json
import test_tabs { BrowserTab, open_tab, wait }

import ./helpers {
  Screen, bring_up_colony, game_at, new_game, open_at, stewards_save, stored_season, text_of,
}
import ./progress { Progress }
import ./rules/calendar { days }
import ./rules/games { at, savers_turns }
import ./rules/season { Save }

with test_tabs

test "a tab gives way when the game is played in another" {
  first = new_game()
  second = open_tab("/")
  second.set_frame_rate(4)
  bring_up_colony(second, "Continue from day 0")
  second.click("Order 1 cutter")
  wait(250ms)
  expect first.is_visible("The game has moved to another tab.")
  first.click("Continue from day 0")
  expect text_of(first, "#fungus") == "92"
}

test "the last call's question goes when the game moves to another tab" {
  set_time_limit(120s)
  tab = game_at(days(112), turns: savers_turns(1))
  tab.click("Play")
  expect tab.is_visible("Go on without them")
  tab.store(:local, "progress", json.encode(Progress { season: stewards_save(3, days(5)) }))
  wait(250ms)
  expect not tab.is_visible("Go on without them") and tab.is_enabled("Continue from day 5")
}

test "a tab that shows a finished season can't replace another tab's colony without asking" {
  set_time_limit(120s)
  first = game_at(139 * 24)
  first.click("Skip to the flight")
  expect first.is_visible("Try this forest again")
  second = new_game()
  second.click("Order 1 cutter")
  wait(250ms)
  expect not first.is_visible("Try this forest again")
  first.click("Continue from day 0")
  expect text_of(first, "#fungus") == "92"
}

// A tab that's frozen, or in the back/forward cache, isn't told of other tabs' saves.
fn miss_save(tab: BrowserTab, missed: Save) {
  tab.store(:local, "progress", json.encode(Progress { season: missed }), is_heard: false)
}

test "a tab that slept through another's game doesn't save over it" {
  tab = new_game()
  miss_save(tab, stewards_save(3, days(50)))
  tab.click("Order 1 cutter")
  tab.reload()
  expect tab.is_visible("Continue from day 50")
}

test "whatever would save in a tab that slept, the newer game is kept and offered" {
  set_time_limit(120s)
  ways: List<(Screen, List<Text>)> = [
    (:empty_title, ["Start a new colony"]),
    (:title, ["Continue from day 0", "Order 1 cutter"]),
    (:paused, ["Order 5 haulers"]),
    (:paused, ["Open trail to Fig"]),
    (:paused, ["Sample Fig"]),
    (:paused, ["Title screen"]),
    (:running, []),
    (:running, ["Pause"]),
    (:running, ["How to play", "Back to the nest"]),
    (:last_days, ["Skip to the flight"]),
    (:report, ["Try this forest again"]),
  ]
  (screen, clicks) = ways[each(0..ways.size)]
  tab = open_at(screen)
  newer = stewards_save(3, days(5))
  miss_save(tab, newer)
  for label in clicks {
    tab.click(label)
    wait(500ms)
  }

  wait(500ms)
  expect stored_season(tab) == newer

  // The tab has caught up, so it can save again.
  bring_up_colony(tab, "Continue from day 5")
  tab.click("Open trail to Fig")
  turns = newer.turns + [at(days(5), :open_trail(:fig))]
  expect stored_season(tab) == Save { ..newer, turns }
}
