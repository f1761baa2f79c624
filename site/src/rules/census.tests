import ./forest { Forest }
import ./games { at, calm_forest, four_cutters, orders, season_at }

test "the forecast of adults comes true, day by day" {
  turns = List.filled_by(5, i => at(1 + 23 * i, :order(Caste.all[23 * i % 4])))
  var colony = season_at(100, turns: turns, forest: Forest.grow(3)).colony
  forecasts = Caste.all.map(caste => headcounts(colony.ants, caste))
  while colony.now < days(flight_day) {
    colony.pass_hour()
    if colony.now % 24 != 0 { continue }
    for i, caste in Caste.all {
      expect forecasts[i][colony.now / 24] == crew_of(colony, caste).adults
    }
  }

  expect has_died_out(colony)
}

test "a crew counts its idle, its brood, and those that will die before new brood hatches" {
  var season = season_at(1, turns: orders(1, :gardener), forest: calm_forest)
  expect crew_of(season.colony, :gardener)
    == Crew { adults: 6, idle: 6, away: 0, aging: 0, brood: 1, days_to_next_hatch: 14 }

  // The two oldest gardeners die on days 27 and 30.
  season.pass_until(days(16))
  expect crew_of(season.colony, :gardener)
    is Crew { adults: 7, aging: 2, brood: 0, days_to_next_hatch: none, .. }
  expect not has_died_out(season.colony)
}

test "cutters that help to carry are counted as away" {
  colony = season_at(days(28), turns: four_cutters, forest: calm_forest).colony
  carrying = colony.ants.count(ant => ant.caste == :cutter and ant.task?.chore is some(:carry(_)))
  expect carrying == 3 and crew_of(colony, :cutter).away == 3
}

test "a colony hasn't died out while it has brood, or the fungus for some" {
  var colony = season_at(days(63), forest: calm_forest).colony
  expect workers(colony) == 0 and colony.garden.fungus >= 5 and not has_died_out(colony)
  while colony.garden.fungus >= 5 { colony.order(:gardener) }
  expect workers(colony) == 0 and not has_died_out(colony)
}
