import json
import test_tabs { BrowserTab, css, open_tab, wait }

import ./helpers {
  Screen, bring_up_colony, continue_game, game_at, new_game, open_at, open_with, stewards_save,
  text_of,
}
import ./rules/calendar { Hour }
import ./rules/games { at, savers_turns, two_queens }
import ./rules/season { Save }

with test_tabs

test "a day takes four seconds, less at a higher speed, and none pass in a pause" {
  tab = new_game()
  tab.click("Play")
  wait(9s)
  expect text_of(tab, "#day") == "2 of 140"
  tab.click("8×")
  wait(2s)
  tab.click("Pause")
  wait(3s)
  expect text_of(tab, "#day") == "6 of 140"
}

test "a reload keeps the colony, with its orders and its trails" {
  tab = new_game()
  tab.click("Order 5 haulers")
  tab.click("8×")
  wait(2s)
  tab.click("Open trail to Fig")
  before = text_of(tab, "header dd, aside, #fig")
  tab.reload()
  tab.click("Continue from day 4")
  wait(1s)
  expect text_of(tab, "header dd, aside, #fig") == before
}

test "a running game is saved at each dawn" {
  tab = new_game()
  tab.click("Play")
  wait(11s)
  tab.reload()
  expect tab.is_visible("Continue from day 2")
}

test "a hidden tab's game doesn't jump ahead when it's shown again" {
  tab = new_game()
  tab.click("Play")
  wait(5s)
  tab.hide()
  wait(60s)
  tab.show()
  wait(1s)
  expect text_of(tab, "#day") == "1 of 140"
}

test "the clock stops at the flight, even at full speed" {
  set_time_limit(120s)
  tab = game_at(139 * 24 + 5)
  tab.click("8×")
  wait(2s)
  expect text_of(tab, "#day, #verdict") == "140 of 140 | The sky stays empty"
  tab.reload()
  expect text_of(tab, "aside button") == "Start a new colony | How to play"
}

test "a player who reaches for Pause just as the last call stops the clock still gets the queens" {
  set_time_limit(120s)
  tab = game_at(days(111), turns: savers_turns(1))
  tab.click("8×")
  wait(1s)
  tab.press("p")
  wait(250ms)
  tab.press("escape")
  tab.press("5")
  expect text_of(tab, "#queen .figure") == "1 of 8"
}

test "nothing starts the clock at the last call without asking, while a queen can be had" {
  set_time_limit(120s)
  tab = game_at(days(112), turns: savers_turns(1))
  savings = text_of(tab, "#fungus")
  for control in tab.texts(css(".controls button:not(.icon)")) {
    tab.click(control)
    wait(500ms)
    expect tab.is_visible("Go on without them")
    tab.click("Cancel")
  }

  for key in ["p", "s"] {
    tab.press(key)
    wait(500ms)
    expect tab.is_visible("Go on without them")
    tab.press("escape")
  }

  wait(500ms)
  expect text_of(tab, "#fungus") == savings and tab.is_enabled("Order 1 queen")

  // Once the savings are spent, there's nothing to ask.
  while tab.is_enabled("Order 1 queen") { tab.press("5") }
  tab.click("8×")
  wait(750ms)
  expect text_of(tab, "#day, #queen .figure") == "113 of 140 | 16 of 8"
}

test "the last call's question goes when the game moves to another tab" {
  set_time_limit(120s)
  tab = game_at(days(112), turns: savers_turns(1))
  tab.click("Play")
  expect tab.is_visible("Go on without them")
  tab.store(:local, "progress", json.encode(Progress { season: stewards_save(3, days(5)) }))
  wait(250ms)
  expect not tab.is_visible("Go on without them") and tab.is_enabled("Continue from day 5")
}

test "a tab gives way when the game is played in another" {
  first = new_game()
  second = open_tab("/")
  second.set_frame_rate(4)
  bring_up_colony(second, "Continue from day 0")
  second.click("Order 1 cutter")
  wait(250ms)
  expect first.is_visible("The game has moved to another tab.")
  first.click("Continue from day 0")
  expect text_of(first, "#fungus") == "92"
}

test "a tab that shows a finished season can't replace another tab's colony without asking" {
  set_time_limit(120s)
  first = game_at(139 * 24)
  first.click("Skip to the flight")
  expect first.is_visible("Try this forest again")
  second = new_game()
  second.click("Order 1 cutter")
  wait(250ms)
  expect not first.is_visible("Try this forest again")
  first.click("Continue from day 0")
  expect text_of(first, "#fungus") == "92"
}

// A tab that's frozen, or in the back/forward cache, isn't told of other tabs' saves.
fn miss_save(tab: BrowserTab, missed: Save) {
  tab.store(:local, "progress", json.encode(Progress { season: missed }), is_heard: false)
}

test "a tab that slept through another's game doesn't save over it" {
  tab = new_game()
  miss_save(tab, stewards_save(3, days(50)))
  tab.click("Order 1 cutter")
  tab.reload()
  expect tab.is_visible("Continue from day 50")
}

fn stored_season(tab: BrowserTab) -> Save? {
  json.decode<Progress>(try tab.stored(:local, "progress")).season
}

test "whatever would save in a tab that slept, the newer game is kept and offered" {
  set_time_limit(120s)
  ways: List<(Screen, List<Text>)> = [
    (:empty_title, ["Start a new colony"]),
    (:title, ["Continue from day 0", "Order 1 cutter"]),
    (:paused, ["Order 5 haulers"]),
    (:paused, ["Open trail to Fig"]),
    (:paused, ["Sample Fig"]),
    (:paused, ["Title screen"]),
    (:running, []),
    (:running, ["Pause"]),
    (:running, ["How to play", "Back to the nest"]),
    (:last_days, ["Skip to the flight"]),
    (:report, ["Try this forest again"]),
  ]
  (screen, clicks) = ways[each(0..ways.size)]
  tab = open_at(screen)
  newer = stewards_save(3, days(5))
  miss_save(tab, newer)
  for label in clicks {
    tab.click(label)
    wait(500ms)
  }

  wait(500ms)
  expect stored_season(tab) == newer

  // The tab has caught up, so it can save again.
  bring_up_colony(tab, "Continue from day 5")
  tab.click("Open trail to Fig")
  turns = newer.turns + [at(days(5), :open_trail(:fig))]
  expect stored_season(tab) == Save { ..newer, turns }
}

// The labels of the buttons that can be pressed, apart from those that would hide the others.
fn buttons_of(tab: BrowserTab) -> List<Text> {
  buttons = tab.screen().split('[').list()[1..].map(rest => Text(rest.cut(']').0))
  labels = buttons.filter(it => not it.ends_with(", disabled")).map(it => Text(it.cut(':').0))
  hiders: List<Text> = ["How to play", "Title screen", "Zoom in"]
  labels.filter(label => not label.ends_with(", on") and not hiders.has(label))
}

test "however a colony comes up, no click or tap makes a move in its first half second" {
  set_time_limit(120s)
  ways: List<(Screen, List<Text>)> = [
    (:empty_title, ["Start a new colony"]),
    (:title, ["Start a new colony", "Abandon it"]),
    (:title, ["Continue from day 0"]),
    (:last_days, ["Title screen", "Continue from day 139"]),
    (:report, ["Try this forest again"]),
  ]
  (screen, clicks) = ways[each(0..ways.size)]
  is_phone = each(false, true)
  tab = open_at(screen)
  if is_phone { tab.resize(360, 740) } else { tab.resize(1366, 768) }
  for label in clicks { tab.click(label) }
  saved = stored_season(tab)
  wait(490ms)
  buttons = buttons_of(tab)
  expect buttons.has("Open trail to Fig") and buttons.has("Sample Fig")
  for label in buttons {
    if is_phone { tab.tap(label) } else { tab.click(label) }
    expect stored_season(tab) == saved
  }

  wait(20ms)
  if is_phone { tab.tap("Open trail to Fig") } else { tab.click("Open trail to Fig") }
  expect text_of(tab, "#fig span") == "On trial"
}

test "keys work as soon as a colony comes up, and so do the clock's buttons" {
  tab = open_tab("/")
  tab.click("Start a new colony")
  tab.press("3")
  tab.press_in("Order 1 hauler", "enter")
  tab.press_in("Open trail to Fig", "space")
  tab.click("Play")
  expect text_of(tab, "#fungus, .play, #fig span") == "107 | Pause | On trial"
}

test "the game goes on when it can't be saved" {
  tab = new_game()
  tab.set_storage_full(true)
  tab.click("Order 1 cutter")
  tab.click("Title screen")
  tab.click("Continue from day 0")
  expect text_of(tab, "#fungus") == "92"
}

test "moves that couldn't be saved aren't taken for another tab's, and are saved when there's room" {
  tab = new_game()
  tab.set_storage_full(true)
  tab.click("Order 1 cutter")
  tab.click("Order 1 carrier")
  tab.set_storage_full(false)
  tab.click("Order 1 gardener")
  tab.reload()
  tab.click("Continue from day 0")
  expect text_of(tab, "#fungus") == "76"
}

test "a save that can't be read leaves a way to start afresh" {
  tab = open_tab("/")
  tab.store(:local, "progress", `{"season": {"seed": 1, "turns": [], "hour": 99999}}`)
  tab.reload()
  tab.click("Start a new colony")
  expect text_of(tab, "#day") == "0 of 140"
  tab.reload()
  expect tab.is_visible("Continue from day 0")
}

const other_version =
  "Your saved colony is from another version of the game, and can't be continued."

// This is what the game stored before saves had versions.
fn unversioned_progress(hour: Hour) -> Text {
  turns = `[{"hour":0,"move":{"open_trail":"lemon"}},{"hour":0,"move":{"order":"gardener"}}]`
  "\{\"season\":\{\"seed\":1,\"turns\":{turns},\"hour\":{hour}},\"best_flight\":12}"
}

test "a save with no version can't be continued, and a new colony takes its place unasked" {
  tab = open_with(unversioned_progress(480))
  expect text_of(tab, "aside button") == "Start a new colony | How to play"
  expect tab.is_visible(other_version) and text_of(tab, ".goal").ends_with("Your best is 12.")
  tab.click("Start a new colony")
  expect text_of(tab, "#day") == "0 of 140"
  tab.reload()
  expect tab.is_visible("Continue from day 0") and not tab.is_visible(other_version)
  expect text_of(tab, ".goal").ends_with("Your best is 12.")
}

test "nothing is said of a finished season that has no version" {
  tab = open_with(unversioned_progress(140 * 24))
  expect text_of(tab, "aside button") == "Start a new colony | How to play"
  expect not tab.is_visible(other_version) and text_of(tab, ".goal").ends_with("Your best is 12.")
}

test "whatever an unfinished save holds, it's either this version's and offered, or explained" {
  set_time_limit(120s)
  damaged = "Your saved colony is damaged, and can't be continued."
  ours = json.encode(stewards_save(1, days(5)))
  version = json.parse(ours).at("version").int()
  (stamp, later) = ("\"version\":{version}", "\"version\":{version + 1}")
  cases: List<(Text, Text)> = [
    (ours, "Continue from day 5"),
    (ours.replace(stamp, later), other_version),
    (ours.replace(stamp, "\"version\":{version - 1}"), other_version),
    (ours.replace("{stamp},", ""), other_version),
    (ours.replace(stamp, later).replace("cutter", "soldier"), other_version),
    (ours.replace(stamp, later).replace(`"hour":120`, `"hour":5000`), other_version),
    ("\{{later}}", other_version),
    (ours.replace("cutter", "soldier"), damaged),
    ("[]", other_version),
  ]
  tab = open_tab("/")
  for (save, told) in cases {
    tab.store(:local, "progress", "\{\"season\":{save},\"best_flight\":12}")
    tab.reload()
    expect text_of(tab, "#lost, .title > .primary") == told
    if save == ours { continue }
    tab.click("Start a new colony")
    tab.reload()
    expect text_of(tab, "#lost, .title > .primary") == "Continue from day 0"
    expect text_of(tab, ".goal").ends_with("Your best is 12.")
  }

  tab.store(:local, "progress", ours[..20])
  tab.reload()
  expect text_of(tab, "#lost, .title > .primary") == damaged
}

test "the best flight is remembered, and a finished season can't be continued" {
  set_time_limit(120s)
  saved = stewards_save(2, days(113))
  queens = saved.turns.count(turn => turn.move == :order(:queen))
  tab = continue_game(saved)
  tab.click("Skip to the flight")
  expect text_of(tab, "#verdict") == "The queens take flight"
  tab.reload()
  expect text_of(tab, ".goal")
    == "Raise 8 new queens for the flight on day 140. Your best is {queens}."
  expect text_of(tab, "aside button") == "Start a new colony | How to play"
}

test "the best flight counts only queens that flew, and outlasts a worse season" {
  set_time_limit(120s)
  tab = game_at(139 * 24, turns: two_queens)
  tab.click("Title screen")
  expect text_of(tab, ".goal") == "Raise 8 new queens for the flight on day 140."
  bring_up_colony(tab, "Continue from day 139")
  tab.click("Skip to the flight")
  tab.click("Try this forest again")
  tab.click("Title screen")
  expect text_of(tab, ".goal") == "Raise 8 new queens for the flight on day 140. Your best is 2."
}
