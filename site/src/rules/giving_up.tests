// Giving up on a plant, played in forest 1, where the lemon and the cecropia are bitter.
import json

import ./calendar { Hour, days }
import ./castes { Backlogs }
import ./colony { Standing }
import ./plants { Plant }
import ./season { Move, Save, Season }

fn after(moves: [(Int, Move)], until: Hour) -> Season {
  var season = Season(1)
  for (hour, move) in moves {
    season.pass_until(hour)
    expect season.make(move)
  }

  season.pass_until(until)
  season
}

fn tag(season: Season, plant: Plant) -> (Standing, Int) {
  (season.colony.standing_of(plant), season.colony.garden.lost_to(plant))
}

fn to_cut_and_carry(season: Season) -> (Int, Int) {
  Backlogs { cut, carry, .. } = season.colony.line.backlogs()
  (cut, carry)
}

fn refuses_to_give_up(edit season: Season) -> Bool {
  Plant.all.all(plant => not season.make(:give_up(plant)))
}

test "giving up on a trail rejects it at once, and its leaves in the nest still do harm" {
  var season = after([(0, :open_trail(:lemon))], 342)
  expect tag(season, :lemon) == (:on_trial, 0) and refuses_to_give_up(edit season)
  season.pass_until(343)
  expect tag(season, :lemon) == (:harmful, 24) and to_cut_and_carry(season) == (24, 6)

  before = season.colony
  expect season.make(:give_up(:lemon))
  expect tag(season, :lemon) == (:rejected, 24) and to_cut_and_carry(season) == (14, 0)
  expect season.colony.garden.fungus == 184 and season.colony.ants == before.ants
  if each(false, true) {
    season = Season.restore(json.decode<Save>(json.encode(season.save())))
  }

  season.pass_until(days(60))
  expect tag(season, :lemon) == (:rejected, 264) and season.colony.garden.fungus == 173
}

test "the pile under a plant that's given up rots at a leaf a day" {
  moves: List<(Int, Move)> = [(0, :open_trail(:lemon)), (343, :give_up(:lemon))]
  piles = List.filled_by(4, i => after(moves, days(17 + i)).colony.line.patch(:lemon).cut)
  expect piles[3] > 0 and piles == List.filled_by(4, i => piles[0] - i)
}

test "a sample that's given up still does its whole harm, and its plant is done with" {
  var season = after([(0, :sample(:lemon))], 342)
  expect tag(season, :lemon) == (:sampling, 0) and refuses_to_give_up(edit season)
  season.pass_until(343)
  expect season.make(:give_up(:lemon))
  for move in [Move.open_trail(:lemon), :sample(:lemon), :give_up(:lemon)] {
    expect not season.make(move)
  }

  season.pass_until(364)
  expect tag(season, :lemon) == (:rejected, 24)
  season.pass_until(365)
  expect tag(season, :lemon) == (:rejected, 36)
  season.pass_until(days(40))
  expect season.colony.garden.fungus == 492
}

test "plants that were given up still show that the others must be wholesome" {
  var season =
    after([(0, :sample(:lemon)), (343, :give_up(:lemon)), (343, :sample(:cecropia))], 703)
  expect tag(season, :cecropia) == (:harmful, 15) and season.make(:give_up(:cecropia))
  expect tag(season, :fig) == (:must_be_wholesome, 0)
    and tag(season, :guava) == (:must_be_wholesome, 0)
  expect refuses_to_give_up(edit season)
  for (hour, loss) in [(718, 15), (719, 30), (770, 30), (771, 45), (days(40), 45)] {
    season.pass_until(hour)
    expect tag(season, :cecropia) == (:rejected, loss)
  }

  expect season.colony.garden.fungus == 413
}

test "no plant that's wholesome, on trial or untried can be given up" {
  var season = after([(0, :sample(:fig)), (0, :open_trail(:guava))], 400)
  expect [Plant.fig, :guava, :lemon].map(plant => season.colony.standing_of(plant))
    == [:wholesome, :on_trial, :untried]
  expect refuses_to_give_up(edit season)
}

test "nor can one that must be bitter, since the garden hasn't suffered from it" {
  var season = after([(0, :sample(:fig)), (391, :sample(:guava))], 725)
  expect tag(season, :lemon) == (:must_be_bitter, 0) and refuses_to_give_up(edit season)
}

test "a harmful plant that was opened anyway can be given up, and is otherwise rejected at 40" {
  var season = after([(0, :sample(:lemon)), (480, :open_trail(:lemon))], days(30))
  expect tag(season, :lemon) == (:harmful, 36) and to_cut_and_carry(season) == (23, 3)
  (gives_up, loss, fungus) = each((true, 48, 456), (false, 84, 463))
  if gives_up {
    expect season.make(:give_up(:lemon))
    expect to_cut_and_carry(season) == (11, 1)
  }

  season.pass_until(days(60))
  expect tag(season, :lemon) == (:rejected, loss) and season.colony.garden.fungus == fungus
}
