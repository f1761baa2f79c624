// The page as a whole. Each panel has its own tests, beside it.
import test_tabs { becomes_true, css, wait }

import ./helpers { Screen, continue_game, new_game, open_at, stewards_save, text_of }
import ./rules/castes { Backlogs }
import ./rules/steward

with test_tabs

test "a new colony waits, with its founders and its first backlog" {
  tab = new_game()
  wait(5s)
  expect text_of(tab, "header dd") == "120 | 0 | 16 | 0 of 140"
  expect text_of(tab, "aside h2") == "2 cutters | 5 carriers | 6 gardeners | 3 haulers | 0 queens"
  expect text_of(tab, ".figure") == "14 waiting | 0 waiting | 0 waiting | 0 waiting | 0 of 8"
}

test "the first game in README.md goes as it says" {
  set_time_limit(120s)
  tab = new_game(forest: "1")
  expect text_of(tab, "#fungus, #workers, #day, .play") == "120 | 16 | 0 of 140 | Play"
  tab.click("Order 1 cutter")
  tab.click("Order 5 gardeners")
  expect text_of(tab, "#fungus, .brood") == "67 | 1 brood, next in 21d | 5 brood, next in 14d"
  tab.click("Sample Fig")
  expect text_of(tab, "#fig span") == "Sample: 0 of 3 in"
  tab.click("Play")
  wait(57s)
  expect text_of(tab, "#day, #gardener h2") == "14 of 140 | 11 gardeners"
  expect becomes_true(12s, () => tab.is_visible("The fig has proved wholesome."))
  expect text_of(tab, "#day") == "16 of 140" and tab.is_enabled("Open trail to Fig")
}

test "a neglected colony is warned of old age, rain and mold" {
  set_time_limit(120s)
  tab = new_game()
  expect text_of(tab, "#advice").starts_with("Order your first brood")
  tab.click("8×")
  wait(8s)
  expect text_of(tab, "#gardener .aging") == "2 old"
  expect text_of(tab, "#advice")
    == "You'll soon be short of gardeners. New ones take 14 days to hatch, so order them now."
  expect becomes_true(5s, () => tab.is_visible("A puddle has made the east trail longer."))
  expect becomes_true(20s, () => tab.count(css(".mold")) == 1)
  expect text_of(tab, "#hauler .figure, .mold") == "13 waiting | Mold −1 a day"
}

test "the cards and the top bar agree with a count of the colony's own ants and loads" {
  season = steward.play(2, 100 * 24 + 7)
  tab = continue_game(season.save())
  (ants, now) = (season.colony.ants, season.colony.now)
  adults = ants.filter(ant => ant.hatches_at() <= now < ant.dies_at())
  grown = season.dawns[100].grown - season.dawns[93].grown
  expect text_of(tab, "#growth, #workers") == "{grown} | {adults.count(ant => ant.caste != :queen)}"

  Backlogs { cut, carry, tend, haul } = season.colony.line.backlogs()
  queens = ants.count(ant => ant.caste == :queen)
  expect text_of(tab, ".figure")
    == "{cut} waiting | {carry} waiting | {tend} waiting | {haul} waiting | {queens} of 8"

  hauling = adults.count(ant => ant.caste == :carrier and ant.task?.chore == some(:haul))
  expect hauling > 0 and tab.texts(css("#carrier li")).has("{hauling} hauling")
}

// The browser shows a `title` only under a mouse.
test "no screen keeps a hint for the mouse alone" {
  set_time_limit(120s)
  tab = open_at(each(Screen.title, Screen.paused, Screen.report))
  expect tab.count(css("[title]")) == 0
}

test "the game fits a phone, and the orders fit a small laptop" {
  tab = continue_game(stewards_save(1, 72 * 24))
  tab.resize(360, 740)
  expect not tab.overflows_horizontally(css("html"))
  tab.resize(1366, 680)
  queen = tab.bounding_box(css("#queen"))
  expect queen.y + queen.height <= 680.0
}

test "random clicks and keys break nothing" {
  set_time_limit(120s)
  tab = new_game()
  tab.run_random_steps(40)
}
