import test_tabs { BrowserTab, open_tab, wait }

import ./helpers { Screen, continue_game, new_game, open_at, save_at, text_of }

with test_tabs

test "the number keys order each caste, for as long as the fungus lasts" {
  tab = new_game()
  for key in ["1", "2", "2", "3", "3", "3", "4", "5", "1", "1"] { tab.press(key) }
  expect text_of(tab, ".brood")
    == "2 brood, next in 21d | 2 brood, next in 18d | 3 brood, next in 14d | 1 brood, next in 14d"
  expect text_of(tab, "#fungus") == "19"
}

test "keys play, hurry and pause the game" {
  tab = new_game()
  tab.press("p")
  wait(4s)
  tab.press("s")
  wait(4s)
  tab.press("p")
  wait(4s)
  expect text_of(tab, "#day") == "4 of 140"
}

test "S starts the clock, and goes round the speeds" {
  tab = new_game()
  for speed in ["3×", "8×", "1×"] {
    tab.press("s")
    expect text_of(tab, ".play, .segmented [aria-pressed=true]") == "Pause | {speed}"
  }

  wait(5s)
  expect text_of(tab, "#day") == "1 of 140"
}

fn hold(tab: BrowserTab, key: Str, repeats: Int) {
  tab.key_down(key)
  for _ in 0..repeats { tab.key_repeat(key) }
  tab.key_up(key)
}

test "a held shortcut acts once, and each new press acts again" {
  tab = new_game()
  hold(tab, "3", 30)
  expect text_of(tab, "#fungus, .brood") == "115 | 1 brood, next in 14d"
  for _ in 0..2 { tab.press("3") }
  expect text_of(tab, "#fungus") == "105"
  hold(tab, "p", 1)
  wait(5s)
  expect text_of(tab, "#day, .play") == "1 of 140 | Pause"
}

// Each key is held in one colony, and pressed once in its twin. Both can afford two of any ant.
test "holding any shortcut, or a key on an order's button, does just what one press does" {
  set_time_limit(120s)
  save = save_at(40 * 24)
  (held, pressed) = (continue_game(save), continue_game(save, browser: "twin"))
  on_button = each(false, true)
  keys: List<Text> = if on_button {
    ["enter", "space"]
  } else {
    commands.reversed().map(it => it.keys)
  }

  for key in keys {
    if on_button {
      for tab in [held, pressed] { tab.focus("Order 1 gardener") }
    }

    hold(held, key, 1)
    pressed.press(key)
    expect held.screen() == pressed.screen()
    for tab in [held, pressed] { tab.press("escape") }
  }
}

test "help pauses the game, and keys order nothing behind it or on the title screen" {
  tab = new_game()
  tab.click("8×")
  tab.click("How to play")
  tab.press("1")
  wait(2s)
  tab.click("Back to the nest")
  tab.click("Title screen")
  tab.press("1")
  tab.click("Continue from day 0")
  expect text_of(tab, "#fungus") == "120"
}

test "the question mark opens the help" {
  tab = new_game()
  expect not tab.is_visible("Back to the nest")
  tab.press("?")
  expect tab.is_visible("Back to the nest")
}

test "the question mark opens the help from the title screen" {
  tab = open_tab("/")
  tab.press("?")
  expect tab.is_visible("Back to the nest")
}

test "on every screen, the help's key works, and the game's keys change a save only in a game" {
  set_time_limit(120s)
  screen = Screen.all[each(0..Screen.all.size)]
  tab = open_at(screen)
  saved = tab.stored(:local, "progress")
  for key in ["1", "2", "3", "4", "5", "s"] { tab.press(key) }
  wait(500ms)
  tab.press("p")
  expect (tab.stored(:local, "progress") == saved) == (screen is :empty_title | :title | :report)
  tab.press("?")
  expect tab.is_visible("Back to the nest")
}
