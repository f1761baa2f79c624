import ./calendar { flight_hour }
import ./census { crew_of }
import ./games { orders }
import ./steward

// A test can have a forest that no number gives, though it can't then restore the season's save.
pub fn season_in(take forest: Forest) -> Season {
  colony = Colony.found(forest)
  Season { dawns: [dawn_of(colony)], colony }
}

test "a season that's saved and restored is the same season" (seed: Seed, steps: List<(u8, Move)>) {
  var season = Season(seed)
  for (hours, move) in steps {
    season.pass_until(min(season.colony.now + Int(hours) % 64, flight_hour))
    _ = season.make(move)
  }

  season.pass_until(min(season.colony.now + 30, flight_hour))
  expect Season.restore(json.decode<Save>(json.encode(season.save()))) == season
}

test "a save that orders what the garden can't pay for gets nothing for it" {
  turns = orders(9, :cutter)
  colony = Season.restore(Save { version: rules_version, seed: 1, turns, hour: 0 }).colony
  expect crew_of(colony, :cutter).brood == 4 and colony.garden.fungus == 8
}

test "a week's growth counts the last seven days, whatever was spent" {
  var season = Season(1)
  expect season.weekly_growth() == 0
  season.pass_until(8 * 24)
  before = season.colony.garden.fungus
  _ = season.make(:order(:cutter))
  season.pass_until(15 * 24)
  expect season.weekly_growth() == season.colony.garden.fungus + 28 - before
  expect season.weekly_growth() > 0 and season.dawns.size == 16
}

test "each dawn's note is of the colony as that day began" {
  var season = Season(1)
  for day in 0..60 {
    steward.carry_on(edit season, day * 24)
    expect season.dawns.size == day + 1
    expect season.dawns[day]
      == Dawn { backlogs: season.colony.line.backlogs(), grown: season.colony.garden.grown }
  }
}
