// A game in progress: the colony, with the moves that led to it and a note of each day so far.
import json { Json }

import ./ant { Ant }
import ./calendar { Hour, hours_per_day }
import ./castes { Backlogs, Caste }
import ./colony { Colony }
import ./forest { Forest, Seed }
import ./plants { Plant }
import ./terms { is_same_roster }

pub type Move = order(Caste) | open_trail(Plant) | sample(Plant) | give_up(Plant)

pub data Turn { hour: Hour, move: Move }

// Raise this with any edit that changes what a save replays to. versions.tests fails until you do.
pub const rules_version = 1

// This is all that's saved. The colony is rebuilt by playing the turns again, so even a save that
// was edited by hand can't give a colony that breaks the rules. `version` is that of the
// rules that it was played by, and the earliest saves have none.
pub data Save { version: Int? = none, seed: Seed, turns: List<Turn>, hour: Hour }
pub Save is Json

// How things stood as a day began.
pub data Dawn { backlogs: Backlogs, grown: Int }

pub type Season {
  pub readonly colony: Colony,
  pub readonly dawns: List<Dawn>,
  turns: List<Turn> = [],
}

pub fn Season.new(seed: Seed) -> Season {
  colony = Colony.found(Forest.grow(seed))
  Season { dawns: [dawn_of(colony)], colony }
}

fn dawn_of(colony: Colony) -> Dawn {
  Dawn { backlogs: colony.line.backlogs(), grown: colony.garden.grown }
}

// Returns false, and changes nothing, if the colony refuses the move.
pub fn Season.make(edit self, move: Move) -> Bool {
  claim result or identical(self, old self)
  claim if move is :order(caste) {
    result == (old @colony.refusal(caste) is none)
      and if result { @colony.ants == old @colony.ants + [Ant(caste, @colony.now)] }
  } else {
    @colony.ants == old @colony.ants
  }

  // A trail that has never been tried can always be opened, and a move changes no trail but its
  // own.
  claim if move is :open_trail(plant) { result == (old @colony.line.trail(plant) == :unexplored) }
  claim every plant: Plant {
    @colony.line.trail(plant)
      == if result and move == :open_trail(plant) {
        :open
      } else if result and move == :give_up(plant) {
        :rejected
      } else {
        old @colony.line.trail(plant)
      }
  }

  // Just a harmful plant can be given up, and that's free.
  claim if move is :give_up(plant) {
    result == (old @colony.standing_of(plant) == :harmful)
      and identical(@colony.garden, old @colony.garden)
  }

  claim if move is :sample(plant) { result == old @colony.tag_of(plant).can_sample }
  claim every plant: Plant {
    @colony.line.sampled.has(plant)
      == (old @colony.line.sampled.has(plant) or (result and move == :sample(plant)))
  }

  claim @colony.now == old @colony.now

  // A move is saved just as it was made.
  claim if result { @turns == old @turns + [Turn { hour: @colony.now, move }] }

  match move {
    :order(caste) => @colony.order(caste) catch _ { return false }
    :open_trail(plant) => if not @colony.open_trail(plant) { return false }
    :sample(plant) => if not @colony.sample(plant) { return false }
    :give_up(plant) => if not @colony.give_up(plant) { return false }
  }

  @turns.push(Turn { hour: @colony.now, move })
  true
}

pub fn Season.pass_until(edit self, hour: Hour) {
  claim @colony.now == max(hour, old @colony.now) and is_same_roster(@colony.ants, old @colony.ants)

  // Time makes no move for the player, and forgets none.
  claim @turns == old @turns and @colony.line.sampled == old @colony.line.sampled
  claim every plant: Plant {
    @colony.line.trail(plant) == old @colony.line.trail(plant)
      or (@colony.line.trail(plant) == :rejected and @colony.garden.harm_from(plant) >= 40)
  }

  while @colony.now < hour {
    @colony.pass_hour()
    if @colony.now % hours_per_day == 0 { @dawns.push(dawn_of(@colony)) }
  }
}

pub fn Season.save(self) -> Save {
  Save { version: rules_version, seed: @colony.forest.seed, turns: @turns, hour: @colony.now }
}

pub fn Season.restore(save: Save) -> Season {
  // Under other rules, the same moves would give another colony.
  require save.version == rules_version

  var season = Season(save.seed)
  for turn in save.turns {
    season.pass_until(turn.hour)
    _ = season.make(turn.move)
  }

  season.pass_until(save.hour)
  season
}

// The fungus that the garden has grown in the last seven whole days.
pub fn Season.weekly_growth(self) -> Int {
  today = @dawns.size - 1
  @dawns[today].grown - @dawns[max(today - 7, 0)].grown
}
