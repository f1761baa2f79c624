import test_tabs { BrowserTab, open_tab, wait }

import ../helpers { Screen, game_at, open_at, stored_season, tag_text, text_of }
import ../rules/games { lemon_opened, lemon_strikes }

with test_tabs

test "a second click on Start orders nothing, though two quick clicks on a card order two" {
  tab = open_tab("/")
  tab.set_frame_rate(4)
  tab.resize(1366, 768)
  tab.point_at("Start a new colony", 215.0, 38.0)
  for _ in 0..2 {
    tab.pointer_down()
    tab.pointer_up()
    wait(100ms)
  }

  expect tab.is_focused("Order 5 haulers")
  expect text_of(tab, "#fungus, .brood") == "120"
  wait(900ms)
  tab.double_click("Order 1 hauler")
  expect text_of(tab, "#fungus, .brood") == "104 | 2 brood, next in 14d"
}

// The labels of the buttons that can be pressed, apart from those that would hide the others.
fn buttons_of(tab: BrowserTab) -> List<Text> {
  buttons = tab.screen().split('[').list()[1..].map(rest => Text(rest.cut(']').0))
  labels = buttons.filter(it => not it.ends_with(", disabled")).map(it => Text(it.cut(':').0))
  hiders: List<Text> = ["How to play", "Title screen", "Zoom in"]
  labels.filter(label => not label.ends_with(", on") and not hiders.has(label))
}

test "however a colony comes up, no click or tap makes a move in its first half second" {
  set_time_limit(120s)
  ways: List<(Screen, List<Text>)> = [
    (:empty_title, ["Start a new colony"]),
    (:title, ["Start a new colony", "Abandon it"]),
    (:title, ["Continue from day 0"]),
    (:last_days, ["Title screen", "Continue from day 139"]),
    (:report, ["Try this forest again"]),
  ]
  (screen, clicks) = ways[each(0..ways.size)]
  is_phone = each(false, true)
  tab = open_at(screen)
  if is_phone { tab.resize(360, 740) } else { tab.resize(1366, 768) }
  for label in clicks { tab.click(label) }
  saved = stored_season(tab)
  wait(490ms)
  buttons = buttons_of(tab)
  expect buttons.has("Open trail to Fig") and buttons.has("Sample Fig")
  for label in buttons {
    if is_phone { tab.tap(label) } else { tab.click(label) }
    expect stored_season(tab) == saved
  }

  wait(20ms)
  if is_phone { tab.tap("Open trail to Fig") } else { tab.click("Open trail to Fig") }
  expect text_of(tab, "#fig span") == "On trial"
}

test "a click or tap on Give up does nothing in the first half second" {
  set_time_limit(120s)
  is_phone = each(false, true)
  tab = game_at(lemon_strikes, turns: lemon_opened)
  if is_phone { tab.resize(360, 740) }
  tab.click("Title screen")
  tab.click("Continue from day 14")
  for (pause, shown) in [(490ms, "Harmful: −24 | Give up"), (20ms, "Rejected: −24")] {
    wait(pause)
    if is_phone { tab.tap("Give up on Lemon") } else { tab.click("Give up on Lemon") }
    expect tag_text(tab, "lemon") == shown
  }
}

test "keys work as soon as a colony comes up, and so do the clock's buttons" {
  tab = open_tab("/")
  tab.click("Start a new colony")
  tab.press("3")
  tab.press_in("Order 1 hauler", "enter")
  tab.press_in("Open trail to Fig", "space")
  tab.click("Play")
  expect text_of(tab, "#fungus, .play, #fig span") == "107 | Pause | On trial"
}
