import test_tabs { becomes_true, css, open_tab, wait }

import ./helpers { Screen, continue_game, game_at, new_game, open_at, text_of }
import ./rules/castes { Backlogs }
import ./rules/steward

with test_tabs

test "a colony can't be started in a forest that doesn't exist" {
  tab = open_tab("/")
  expect not tab.is_disabled("Start a new colony")
  for number in ["", "0", "10000", "oak"] {
    tab.type("Forest number", number)
    expect tab.is_disabled("Start a new colony")
  }
}

test "a forest number that's too big is explained" {
  tab = open_tab("/")
  tab.type("Forest number", "12345")
  tab.press("enter")
  expect tab.is_visible("Choose a number from 1 to 9999.")
}

test "whatever is typed for a forest, either a colony can be started or the page says why not" {
  tab = open_tab("/")
  for typed in ["", "1", "0", "9999", "10000", " 7 ", "-3", "2.5", "oak", "99999999999999999999"] {
    tab.type("Forest number", typed)
    expect tab.is_disabled("Start a new colony")
      == tab.is_visible("Choose a number from 1 to 9999.")
  }
}

test "a new colony waits, with its founders and its first backlog" {
  tab = new_game()
  wait(5s)
  expect text_of(tab, "header dd") == "120 | 0 | 16 | 0 of 140"
  expect text_of(tab, "aside h2") == "2 cutters | 5 carriers | 6 gardeners | 3 haulers | 0 queens"
  expect text_of(tab, ".figure") == "14 waiting | 0 waiting | 0 waiting | 0 waiting | 0 of 8"
}

test "an order costs what its card says, and one that can't be paid for is disabled" {
  tab = new_game()
  expect text_of(tab, "#carrier .terms") == "11 fungus · hatches in 18 days · lives 56"
  expect tab.is_disabled("Order 5 cutters") and tab.is_disabled("Order 1 queen")
  tab.click("Order 5 carriers")
  tab.double_click("Order 1 cutter")
  expect text_of(tab, "#fungus") == "9"
  expect text_of(tab, ".brood") == "2 brood, next in 21d | 5 brood, next in 18d"
  expect tab.is_disabled("Order 1 carrier") and not tab.is_disabled("Order 1 hauler")
}

test "a second click on Start orders nothing, though two quick clicks on a card order two" {
  tab = open_tab("/")
  tab.set_frame_rate(4)
  tab.resize(1366, 768)
  tab.point_at("Start a new colony", 215.0, 38.0)
  for _ in 0..2 {
    tab.pointer_down()
    tab.pointer_up()
    wait(100ms)
  }

  expect tab.is_focused("Order 5 haulers")
  expect text_of(tab, "#fungus, .brood") == "120"
  wait(900ms)
  tab.double_click("Order 1 hauler")
  expect text_of(tab, "#fungus, .brood") == "104 | 2 brood, next in 14d"
}

test "each card states its caste's price, delay and life" {
  expect new_game().texts(css(".terms")) == [
    "28 fungus · hatches in 21 days · lives 63",
    "11 fungus · hatches in 18 days · lives 56",
    "5 fungus · hatches in 14 days · lives 42",
    "8 fungus · hatches in 14 days · lives 49",
    "200 fungus · hatches in 28 days",
  ]
}

test "a day takes four seconds, less at a higher speed, and none pass in a pause" {
  tab = new_game()
  tab.click("Play")
  wait(9s)
  expect text_of(tab, "#day") == "2 of 140"
  tab.click("8×")
  wait(2s)
  tab.click("Pause")
  wait(3s)
  expect text_of(tab, "#day") == "6 of 140"
}

test "brood hatches on the day that its card gave" {
  tab = new_game()
  tab.click("Order 5 gardeners")
  tab.click("8×")
  wait(6750ms)
  expect text_of(tab, "#day, #gardener h2") == "13 of 140 | 6 gardeners"
  expect text_of(tab, ".brood") == "5 brood, next in 1d"
  wait(250ms)
  expect text_of(tab, "#workers, #day, #gardener h2") == "21 | 14 of 140 | 11 gardeners"
  expect tab.count(css(".brood")) == 0
}

test "a neglected colony is warned of old age, rain and mold" {
  set_time_limit(120s)
  tab = new_game()
  expect text_of(tab, "#advice").starts_with("Order your first brood")
  tab.click("8×")
  wait(8s)
  expect text_of(tab, "#gardener .aging") == "2 old"
  expect text_of(tab, "#advice")
    == "You'll soon be short of gardeners. New ones take 14 days to hatch, so order them now."
  expect becomes_true(5s, () => tab.is_visible("A puddle has made the east trail longer."))
  expect becomes_true(20s, () => tab.count(css(".mold")) == 1)
  expect text_of(tab, "#hauler .figure, .mold") == "13 waiting | Mold −1 a day"
}

test "the cards and the top bar agree with a count of the colony's own ants and loads" {
  season = steward.play(2, 100 * 24 + 7)
  tab = continue_game(season.save())
  (ants, now) = (season.colony.ants, season.colony.now)
  adults = ants.filter(ant => ant.hatches_at() <= now < ant.dies_at())
  grown = season.dawns[100].grown - season.dawns[93].grown
  expect text_of(tab, "#growth, #workers") == "{grown} | {adults.count(ant => ant.caste != :queen)}"

  Backlogs { cut, carry, tend, haul } = season.colony.line.backlogs()
  queens = ants.count(ant => ant.caste == :queen)
  expect text_of(tab, ".figure")
    == "{cut} waiting | {carry} waiting | {tend} waiting | {haul} waiting | {queens} of 8"

  hauling = adults.count(ant => ant.caste == :carrier and ant.task?.chore == some(:haul))
  expect hauling > 0 and tab.texts(css("#carrier li")).has("{hauling} hauling")
}

test "a card's bar is as long as its backlog, and its notes count the idle" {
  // By hour 50 each cutter has dropped one leaf, which has given work to two of the five carriers.
  tab = game_at(50)
  expect text_of(tab, "#cutter li, #carrier li") == "No brood | No brood | 3 idle"

  // Four of the 14 leaves have been claimed, and two have ripened since. A full bar is 30.
  expect text_of(tab, "#cutter .figure") == "12 waiting"
  (track, bar) =
    (tab.bounding_box(css("#cutter .track")), tab.bounding_box(css("#cutter .track div")))
  expect (bar.width / track.width * 30.0).round() == 12.0
}

// The browser shows a `title` only under a mouse.
test "no screen keeps a hint for the mouse alone" {
  set_time_limit(120s)
  tab = open_at(each(Screen.title, Screen.paused, Screen.report))
  expect tab.count(css("[title]")) == 0
}

test "each icon in the top bar says what it does when it has the focus" {
  tab = new_game()
  tab.focus("8×")
  for _ in 0..tab.count(css("header button.icon")) {
    tab.press("tab")
    wait(500ms)
    expect text_of(tab, "[role=tooltip]") == tab.name_of(css("button.icon:focus"))
  }
}
