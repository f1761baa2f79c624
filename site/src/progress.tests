// Saving, continuing and the best flight, through the page.
import json
import test_tabs { open_tab, wait }

import ./helpers {
  bring_up_colony, continue_game, fungus_and_leaves, game_at, new_game, open_with, stewards_save,
  tag_text, text_of,
}
import ./rules/calendar { Hour, days }
import ./rules/games { at, lemon_sampled_late, two_queens }
import ./rules/plants { Plant }

with test_tabs

test "a reload keeps the colony, with its orders and its trails" {
  tab = new_game()
  tab.click("Order 5 haulers")
  tab.click("8×")
  wait(2s)
  tab.click("Open trail to Fig")
  before = text_of(tab, "header dd, aside, #fig")
  tab.reload()
  tab.click("Continue from day 4")
  wait(1s)
  expect text_of(tab, "header dd, aside, #fig") == before
}

test "a running game is saved at each dawn" {
  tab = new_game()
  tab.click("Play")
  wait(11s)
  tab.reload()
  expect tab.is_visible("Continue from day 2")
}

test "the game goes on when it can't be saved" {
  tab = new_game()
  tab.set_storage_full(true)
  tab.click("Order 1 cutter")
  tab.click("Title screen")
  tab.click("Continue from day 0")
  expect text_of(tab, "#fungus") == "92"
}

test "moves that couldn't be saved aren't taken for another tab's, and are saved when there's room" {
  tab = new_game()
  tab.set_storage_full(true)
  tab.click("Order 1 cutter")
  tab.click("Order 1 carrier")
  tab.set_storage_full(false)
  tab.click("Order 1 gardener")
  tab.reload()
  tab.click("Continue from day 0")
  expect text_of(tab, "#fungus") == "76"
}

test "a save from before there were samples continues as it did, and can take one" {
  tab = open_with(
    `{"season":{"version":1,"seed":1,"turns":[{"hour":0,"move":{"open_trail":"lemon"}}],"hour":1440},"best_flight":0}`
  )
  bring_up_colony(tab, "Continue from day 60")
  expect text_of(tab, "#fungus, #lemon span") == "149 | Rejected: −288"
  plant = each(Plant.cecropia, Plant.guava, Plant.fig)
  tab.click("Sample {plant.title}")
  expect text_of(tab, "#{plant.name} span") == "Sample: 0 of 3 in"
}

test "an earlier save that opened a plant that must be bitter continues as it did" {
  set_time_limit(120s)
  (hour, shown) = each((20 * 24, "255 | On trial"), (60 * 24, "237 | Rejected: −216"))
  turns = lemon_sampled_late + [at(20 * 24, :open_trail(:lemon))]
  tab = game_at(hour, turns: turns)
  expect text_of(tab, "#fungus, #lemon span, #lemon button") == shown
}

test "an earlier save in which a harmful plant was opened continues, and can give up on it" {
  tab = open_with(
    `{"season":{"version":1,"seed":1,"turns":[{"hour":0,"move":{"sample":"lemon"}},{"hour":480,"move":{"open_trail":"lemon"}}],"hour":720},"best_flight":0}`
  )
  bring_up_colony(tab, "Continue from day 30")
  expect tag_text(tab, "lemon") == "Harmful: −36 | Give up"
    and fungus_and_leaves(tab) == "404 | 23 waiting | 3 waiting"
  tab.click("Give up on Lemon")
  expect tag_text(tab, "lemon") == "Rejected: −36"
    and fungus_and_leaves(tab) == "404 | 11 waiting | 1 waiting"
}

test "a save that can't be read leaves a way to start afresh" {
  tab = open_tab("/")
  tab.store(:local, "progress", `{"season": {"seed": 1, "turns": [], "hour": 99999}}`)
  tab.reload()
  tab.click("Start a new colony")
  expect text_of(tab, "#day") == "0 of 140"
  tab.reload()
  expect tab.is_visible("Continue from day 0")
}

const other_version =
  "Your saved colony is from another version of the game, and can't be continued."

// This is what the game stored before saves had versions.
fn unversioned_progress(hour: Hour) -> Text {
  turns = `[{"hour":0,"move":{"open_trail":"lemon"}},{"hour":0,"move":{"order":"gardener"}}]`
  "\{\"season\":\{\"seed\":1,\"turns\":{turns},\"hour\":{hour}},\"best_flight\":12}"
}

test "a save with no version can't be continued, and a new colony takes its place unasked" {
  tab = open_with(unversioned_progress(480))
  expect text_of(tab, "aside button") == "Start a new colony | How to play"
  expect tab.is_visible(other_version) and text_of(tab, ".goal").ends_with("Your best is 12.")
  tab.click("Start a new colony")
  expect text_of(tab, "#day") == "0 of 140"
  tab.reload()
  expect tab.is_visible("Continue from day 0") and not tab.is_visible(other_version)
  expect text_of(tab, ".goal").ends_with("Your best is 12.")
}

test "nothing is said of a finished season that has no version" {
  tab = open_with(unversioned_progress(140 * 24))
  expect text_of(tab, "aside button") == "Start a new colony | How to play"
  expect not tab.is_visible(other_version) and text_of(tab, ".goal").ends_with("Your best is 12.")
}

test "whatever an unfinished save holds, it's either this version's and offered, or explained" {
  set_time_limit(120s)
  damaged = "Your saved colony is damaged, and can't be continued."
  ours = json.encode(stewards_save(1, days(5)))
  version = json.parse(ours).at("version").int()
  (stamp, later) = ("\"version\":{version}", "\"version\":{version + 1}")
  cases: List<(Text, Text)> = [
    (ours, "Continue from day 5"),
    (ours.replace(stamp, later), other_version),
    (ours.replace(stamp, "\"version\":{version - 1}"), other_version),
    (ours.replace("{stamp},", ""), other_version),
    (ours.replace(stamp, later).replace("cutter", "soldier"), other_version),
    (ours.replace(stamp, later).replace(`"hour":120`, `"hour":5000`), other_version),
    ("\{{later}}", other_version),
    (ours.replace("cutter", "soldier"), damaged),
    ("[]", other_version),
  ]
  tab = open_tab("/")
  for (save, told) in cases {
    tab.store(:local, "progress", "\{\"season\":{save},\"best_flight\":12}")
    tab.reload()
    expect text_of(tab, "#lost, .title > .primary") == told
    if save == ours { continue }
    tab.click("Start a new colony")
    tab.reload()
    expect text_of(tab, "#lost, .title > .primary") == "Continue from day 0"
    expect text_of(tab, ".goal").ends_with("Your best is 12.")
  }

  tab.store(:local, "progress", ours[..20])
  tab.reload()
  expect text_of(tab, "#lost, .title > .primary") == damaged
}

test "the best flight is remembered, and a finished season can't be continued" {
  set_time_limit(120s)
  saved = stewards_save(2, days(113))
  queens = saved.turns.count(turn => turn.move == :order(:queen))
  tab = continue_game(saved)
  tab.click("Skip to the flight")
  expect text_of(tab, "#verdict") == "The queens take flight"
  tab.reload()
  expect text_of(tab, ".goal")
    == "Raise 8 new queens for the flight on day 140. Your best is {queens}."
  expect text_of(tab, "aside button") == "Start a new colony | How to play"
}

test "the best flight counts only queens that flew, and outlasts a worse season" {
  set_time_limit(120s)
  tab = game_at(139 * 24, turns: two_queens)
  tab.click("Title screen")
  expect text_of(tab, ".goal") == "Raise 8 new queens for the flight on day 140."
  bring_up_colony(tab, "Continue from day 139")
  tab.click("Skip to the flight")
  tab.click("Try this forest again")
  tab.click("Title screen")
  expect text_of(tab, ".goal") == "Raise 8 new queens for the flight on day 140. Your best is 2."
}
