import test_tabs { open_tab, wait }

import ../helpers { new_game, text_of }

with test_tabs

test "a colony can't be started in a forest that doesn't exist" {
  tab = open_tab("/")
  expect not tab.is_disabled("Start a new colony")
  for number in ["", "0", "10000", "oak"] {
    tab.type("Forest number", number)
    expect tab.is_disabled("Start a new colony")
  }
}

test "a forest number that's too big is explained" {
  tab = open_tab("/")
  tab.type("Forest number", "12345")
  tab.press("enter")
  expect tab.is_visible("Choose a number from 1 to 9999.")
}

test "whatever is typed for a forest, either a colony can be started or the page says why not" {
  tab = open_tab("/")
  for typed in ["", "1", "0", "9999", "10000", " 7 ", "-3", "2.5", "oak", "99999999999999999999"] {
    tab.type("Forest number", typed)
    expect tab.is_disabled("Start a new colony")
      == tab.is_visible("Choose a number from 1 to 9999.")
  }
}

test "the colony waits while the title screen shows, and isn't replaced without asking" {
  set_time_limit(120s)
  tab = new_game()
  tab.click("8×")
  wait(1s)
  tab.click("Title screen")
  wait(5s)
  tab.click("Start a new colony")
  tab.click("Cancel")
  tab.click("Continue from day 2")
  expect text_of(tab, "#day") == "2 of 140"

  tab.click("Title screen")
  tab.click("Start a new colony")
  tab.click("Abandon it")
  expect text_of(tab, "#day") == "0 of 140"
}
