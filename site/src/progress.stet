// What the browser keeps between visits, which another version of the game may have written.
import json { Json, RawJson }

import ./rules/calendar { flight_hour }
import ./rules/season { Save, rules_version }

// `unread` stands in for a season that couldn't be read.
pub data Progress { season: Save? = none, unread: Label? = none, best_flight: Int = 0 }
pub Progress is Json

// This much can be read of any version's save, whatever its moves are.
pub data Label { version: Int? = none, hour: Int? = none }
pub Label is Json

data Outline { season: RawJson, best_flight: Int = 0 }
Outline is Json

// The best flight outlasts a season that can't be read.
pub fn read_progress(text: Str) -> Progress? {
  if json.try_decode<Progress>(text) is some(progress) { return progress }
  Outline { season, best_flight } = try json.try_decode<Outline>(text)
  Progress { unread: json.try_decode<Label>(season.text()) else Label {}, best_flight }
}

// What the player has to come back to. A finished season is nothing, whatever its version.
pub type LastSeason = nothing | unfinished(Save) | other_version | damaged

pub fn Progress.last_season(self) -> LastSeason {
  // An unfinished save is offered if it's of this version, and otherwise the player is told.
  claim if result is :unfinished(save) { @season == save and save.version == rules_version }
  claim if @season is some(save) and save.hour < 140 * 24 {
    result == if save.version == rules_version { :unfinished(save) } else { :other_version }
  }

  label = match @season {
    some(save) => Label { version: save.version, hour: save.hour }
    none => @unread else return :nothing
  }

  if label.hour == flight_hour { return :nothing }
  if label.version != rules_version { return :other_version }
  :unfinished(@season else return :damaged)
}
