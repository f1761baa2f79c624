import json
import test_tabs { BrowserTab, css, open_tab }

import ./rules/calendar { Hour }
import ./rules/colony { Colony }
import ./rules/forest { Forest, Seed }
import ./rules/plants { Plant }
import ./rules/season { Save, Turn }
import ./rules/steward

// Few frames make a long game quick to test. At this rate each is 1.5 hours of the slowest game.
pub fn new_game(forest: Str = "1") -> BrowserTab {
  tab = open_tab("/")
  tab.set_frame_rate(4)
  tab.type("Forest number", forest)
  tab.click("Start a new colony")
  tab
}

pub fn text_of(tab: BrowserTab, selector: Str) -> Text { tab.texts(css(selector)).join(" | ") }

// What the steward did in a forest until an hour, as if a player had done it and saved.
pub fn stewards_save(seed: Seed, until: Hour) -> Save {
  var colony = Colony.found(Forest.grow(seed)), turns = List<Turn>()
  while colony.now < until {
    (hour, ordered) = (colony.now, colony.ants.size)
    untried = Plant.all.filter(plant => colony.standing_of(plant) == :untried)
    steward.pass_hour(edit colony)
    for ant in colony.ants[ordered..] { turns.push(Turn { hour, move: :order(ant.caste) }) }
    for plant in untried {
      if colony.standing_of(plant) != :untried {
        turns.push(Turn { hour, move: :open_trail(plant) })
      }
    }
  }

  Save { seed, turns, hour: until }
}

pub fn continue_game(save: Save) -> BrowserTab {
  tab = open_tab("/")
  tab.set_frame_rate(4)
  tab.store(:local, "progress", "\{\"season\": {json.encode(save)}}")
  tab.click("Continue from day {save.hour / 24}")
  tab
}
