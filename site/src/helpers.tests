// How the tests bring up the page, and read it. The games that they play are in rules/games.tests.
import json
import test_tabs { BrowserTab, css, open_blank_tab, open_tab, wait }

import ./progress { Progress }
import ./rules/calendar { Hour }
import ./rules/forest { Seed }
import ./rules/season { Save, Turn, rules_version }
import ./rules/steward

// A colony takes no orders by click for its first half second.
pub fn bring_up_colony(tab: BrowserTab, button: Str) {
  tab.click(button)
  wait(500ms)
}

// Few frames make a long game quick to test. At this rate each is 1.5 hours of the slowest game.
pub fn new_game(forest: Str = "1") -> BrowserTab {
  tab = open_tab("/")
  tab.set_frame_rate(4)
  tab.type("Forest number", forest)
  bring_up_colony(tab, "Start a new colony")
  tab
}

pub fn text_of(tab: BrowserTab, selector: Str) -> Text { tab.texts(css(selector)).join(" | ") }

// What a plant's tag says, and then its buttons.
pub fn tag_text(tab: BrowserTab, plant: Str) -> Text {
  text_of(tab, "#{plant} span, #{plant} button")
}

pub fn fungus_and_leaves(tab: BrowserTab) -> Text {
  text_of(tab, "#fungus, #cutter .figure, #carrier .figure")
}

pub fn save_at(hour: Hour, turns: List<Turn> = [], seed: Seed = 1) -> Save {
  Save { version: rules_version, seed, turns, hour }
}

pub fn stewards_save(seed: Seed, until: Hour) -> Save { steward.play(seed, until).save() }

// Opens the title screen in a browser that has this text as its progress.
pub fn open_with(stored: Str, browser: Str = "tab") -> BrowserTab {
  tab = open_blank_tab(browser: browser)
  tab.store(:local, "progress", stored)
  tab.visit("/")
  tab.set_frame_rate(4)
  tab
}

pub fn continue_game(save: Save, browser: Str = "tab") -> BrowserTab {
  tab = open_with("\{\"season\": {json.encode(save)}}", browser: browser)
  bring_up_colony(tab, "Continue from day {save.hour / 24}")
  tab
}

// The page, paused at this hour.
pub fn game_at(
  hour: Hour,
  turns: List<Turn> = [],
  seed: Seed = 1,
  browser: Str = "tab",
) -> BrowserTab {
  continue_game(save_at(hour, turns: turns, seed: seed), browser: browser)
}

pub fn stored_season(tab: BrowserTab) -> Save? {
  json.decode<Progress>(try tab.stored(:local, "progress")).season
}

pub type Screen = empty_title | title | paused | running | last_days | report

pub fn open_at(screen: Screen) -> BrowserTab {
  tab = match screen {
    :empty_title => open_tab("/")
    :title | :paused | :running => new_game()
    :last_days | :report => game_at(139 * 24)
  }

  tab.set_frame_rate(4)
  match screen {
    :title => tab.click("Title screen")
    :running => tab.click("8×")
    :report => tab.click("Skip to the flight")
    else => {}
  }

  tab
}
