// Whole samples, played in forest 1, where the lemon and the cecropia are bitter.
import json

import ./calendar { Hour, days }
import ./colony { Standing }
import ./games {
  at, fig_proves_wholesome, fig_sampled, guava_sampled_late, harmful_lemon_opened, lemon_sampled,
  lemon_strikes, lemon_strikes_again, season_at,
}
import ./plants { Plant }
import ./season { Save, Season }

// Plays on, and gives each hour at which a plant's standing or its loss changes.
fn verdicts(edit season: Season, plant: Plant, until: Hour) -> List<(Int, Standing, Int)> {
  var changes = List<(Int, Standing, Int)>()
  while season.colony.now < until {
    before = (season.colony.standing_of(plant), season.colony.garden.lost_to(plant))
    season.pass_until(season.colony.now + 1)
    (standing, loss) = (season.colony.standing_of(plant), season.colony.garden.lost_to(plant))
    if (standing, loss) != before { changes.push((season.colony.now, standing, loss)) }
  }

  changes
}

// Plays on, and gives the hour at which each of a plant's leaves goes into the garden.
fn deliveries(edit season: Season, plant: Plant, until: Hour) -> List<Int> {
  var hours = List<Int>()
  while season.colony.now < until {
    before = season.colony.garden.leaves_from(plant)
    season.pass_until(season.colony.now + 1)
    for _ in before..season.colony.garden.leaves_from(plant) { hours.push(season.colony.now) }
  }

  hours
}

fn cutters_for(season: Season, plant: Plant) -> Int {
  season.colony.ants.count(ant => ant.task?.chore == some(:cut(plant)))
}

test "a sample is free, fetches just three leaves, and opens no trail" {
  var season = season_at(0, turns: fig_sampled)
  expect season.colony.garden.fungus == 120 and season.colony.line.backlogs().cut == 17
  season.pass_until(1)
  expect cutters_for(season, :fig) == 2
  expect deliveries(edit season, :fig, days(40)) == [247, 247, 287]
  expect season.colony.garden.fungus == 508 and season.colony.line.trail(:fig) == :unexplored
}

test "the next sample waits for the verdict, and no plant is sampled twice" {
  var season = season_at(0, turns: fig_sampled)
  expect verdicts(edit season, :fig, fig_proves_wholesome - 1) == []
  expect not season.make(:sample(:guava)) and not season.make(:sample(:fig))
  expect verdicts(edit season, :fig, fig_proves_wholesome)
    == [(fig_proves_wholesome, :wholesome, 0)]
  expect not season.make(:sample(:fig)) and not season.make(:sample(:cassava))
  expect season.make(:sample(:guava))
}

test "a sample of the lemon does its whole harm, which is too little to reject it" {
  var season = season_at(0, turns: lemon_sampled)
  expect verdicts(edit season, :lemon, days(40))
    == [(lemon_strikes, :harmful, 24), (lemon_strikes_again, :harmful, 36)]
  expect season.colony.garden.fungus == 492
  expect verdicts(edit season, :lemon, days(140)) == []
}

test "a sample's harm still counts once the trail is opened" {
  var season = season_at(days(20), turns: harmful_lemon_opened)
  expect deliveries(edit season, :lemon, 855) == [855]
  expect verdicts(edit season, :lemon, 999) == [(999, :rejected, 48)]
}

test "a sample of the cecropia is enough to reject it" {
  var season = season_at(0, turns: [at(0, :sample(:cecropia))])
  expect verdicts(edit season, :cecropia, days(40)) == [(369, :harmful, 30), (387, :rejected, 45)]
  expect not season.make(:open_trail(:cecropia)) and season.colony.garden.fungus == 473
}

test "opening the trail ends a sample, and another can be taken at once" {
  var season = season_at(24, turns: lemon_sampled + [at(24, :open_trail(:lemon))])
  expect season.colony.standing_of(:lemon) == :on_trial and season.colony.line.backlogs().cut == 26
  expect season.make(:sample(:fig))
  expect season.colony.line.backlogs().cut == 29
  expect verdicts(edit season, :fig, 413) == [(413, :wholesome, 0)]
  expect verdicts(edit season, :lemon, 447) == [(425, :harmful, 36), (447, :rejected, 48)]
}

test "a sample's leaf that wilts is wanted again, after the verdict and after a save" {
  var season = season_at(days(30), turns: guava_sampled_late)
  expect deliveries(edit season, :guava, 1004) == [861, 933]
  expect verdicts(edit season, :guava, 1055) == [(1005, :wholesome, 0)]
  expect season.colony.line.store.has(:guava)
  season.pass_until(1056)
  expect not season.colony.line.store.has(:guava)

  season.pass_until(1060)
  if each(false, true) {
    season = Season.restore(json.decode<Save>(json.encode(season.save())))
  }

  season.pass_until(1064)
  expect cutters_for(season, :guava) == 0
  season.pass_until(1065)
  expect cutters_for(season, :guava) == 1
  expect deliveries(edit season, :guava, days(70)) == [1305]
  expect season.colony.garden.leaves_from(:guava) == 3 and season.colony.garden.fungus == 514
}
