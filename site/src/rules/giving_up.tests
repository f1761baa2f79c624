// Giving up on a plant, played in forest 1, where the lemon and the cecropia are bitter.
import json

import ./calendar { days }
import ./castes { Backlogs }
import ./colony { Standing }
import ./games {
  at, between_the_verdicts, both_wholesome_sampled, cecropia_strikes, fig_sampled_and_guava_opened,
  guava_proves_wholesome, harmful_lemon_opened, lemon_given_up_for_cecropia, lemon_opened,
  lemon_sampled, lemon_strikes, lemon_strikes_again, season_at,
}
import ./plants { Plant }
import ./season { Move, Save, Season }

fn standing_and_loss(season: Season, plant: Plant) -> (Standing, Int) {
  (season.colony.standing_of(plant), season.colony.garden.lost_to(plant))
}

fn to_cut_and_carry(season: Season) -> (Int, Int) {
  Backlogs { cut, carry, .. } = season.colony.line.backlogs()
  (cut, carry)
}

fn refuses_to_give_up(edit season: Season) -> Bool {
  Plant.all.all(plant => not season.make(:give_up(plant)))
}

test "giving up on a trail rejects it at once, and its leaves in the nest still do harm" {
  var season = season_at(lemon_strikes - 1, turns: lemon_opened)
  expect standing_and_loss(season, :lemon) == (:on_trial, 0) and refuses_to_give_up(edit season)
  season.pass_until(lemon_strikes)
  expect standing_and_loss(season, :lemon) == (:harmful, 24) and to_cut_and_carry(season) == (24, 6)

  before = season.colony
  expect season.make(:give_up(:lemon))
  expect standing_and_loss(season, :lemon) == (:rejected, 24)
    and to_cut_and_carry(season) == (14, 0)
  expect season.colony.garden.fungus == 184 and season.colony.ants == before.ants
  if each(false, true) {
    season = Season.restore(json.decode<Save>(json.encode(season.save())))
  }

  season.pass_until(days(60))
  expect standing_and_loss(season, :lemon) == (:rejected, 264)
    and season.colony.garden.fungus == 173
}

test "the pile under a plant that's given up rots at a leaf a day" {
  turns = lemon_opened + [at(lemon_strikes, :give_up(:lemon))]
  piles =
    List.filled_by(4, i => season_at(days(17 + i), turns: turns).colony.line.patch(:lemon).cut)
  expect piles[3] > 0 and piles == List.filled_by(4, i => piles[0] - i)
}

test "a sample that's given up still does its whole harm, and its plant is done with" {
  var season = season_at(lemon_strikes - 1, turns: lemon_sampled)
  expect standing_and_loss(season, :lemon) == (:sampling, 0) and refuses_to_give_up(edit season)
  season.pass_until(lemon_strikes)
  expect season.make(:give_up(:lemon))
  for move in [Move.open_trail(:lemon), :sample(:lemon), :give_up(:lemon)] {
    expect not season.make(move)
  }

  season.pass_until(lemon_strikes_again - 1)
  expect standing_and_loss(season, :lemon) == (:rejected, 24)
  season.pass_until(lemon_strikes_again)
  expect standing_and_loss(season, :lemon) == (:rejected, 36)
  season.pass_until(days(40))
  expect season.colony.garden.fungus == 492
}

test "plants that were given up still show that the others must be wholesome" {
  var season = season_at(cecropia_strikes, turns: lemon_given_up_for_cecropia)
  expect standing_and_loss(season, :cecropia) == (:harmful, 15) and season.make(:give_up(:cecropia))
  for plant in [Plant.fig, :guava] {
    expect standing_and_loss(season, plant) == (:untried, 0)
    expect season.colony.tag_of(plant).must_be == some(:wholesome)
  }

  expect refuses_to_give_up(edit season)

  // The sample's other two leaves strike in hours 719 and 771.
  for (hour, loss) in [(718, 15), (719, 30), (770, 30), (771, 45), (days(40), 45)] {
    season.pass_until(hour)
    expect standing_and_loss(season, :cecropia) == (:rejected, loss)
  }

  expect season.colony.garden.fungus == 413
}

test "no plant that's wholesome, on trial or untried can be given up" {
  var season = season_at(between_the_verdicts, turns: fig_sampled_and_guava_opened)
  expect [Plant.fig, :guava, :lemon].map(plant => season.colony.standing_of(plant))
    == [:wholesome, :on_trial, :untried]
  expect season.colony.tag_of(:lemon).must_be is none and refuses_to_give_up(edit season)
}

test "nor can one that must be bitter, since the garden hasn't suffered from it" {
  var season = season_at(guava_proves_wholesome, turns: both_wholesome_sampled)
  expect standing_and_loss(season, :lemon) == (:untried, 0)
  expect season.colony.tag_of(:lemon).must_be == some(:bitter) and refuses_to_give_up(edit season)
}

test "a harmful plant that was opened anyway can be given up, and is otherwise rejected at 40" {
  var season = season_at(days(30), turns: harmful_lemon_opened)
  expect standing_and_loss(season, :lemon) == (:harmful, 36) and to_cut_and_carry(season) == (23, 3)
  (gives_up, loss, fungus) = each((true, 48, 456), (false, 84, 463))
  if gives_up {
    expect season.make(:give_up(:lemon))
    expect to_cut_and_carry(season) == (11, 1)
  }

  season.pass_until(days(60))
  expect standing_and_loss(season, :lemon) == (:rejected, loss)
    and season.colony.garden.fungus == fungus
}
