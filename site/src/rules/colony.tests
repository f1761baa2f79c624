import ./census { crew_of }
import ./games { calm_forest, orders, savers_turns, season_at }

test "a colony starts with sixteen workers and 120 fungus" {
  colony = Colony.found(calm_forest)
  expect Caste.all.map(caste => census.adults_at(colony, caste, 0)) == [2, 5, 6, 3, 0]
  expect colony.garden.fungus == 120 and colony.garden.wages == 165
}

test "an ant is paid for when it's ordered, and hatches on the hour" {
  var season = season_at(5, turns: orders(1, :cutter, hour: 5), forest: calm_forest)
  expect season.colony.garden.fungus == 92
  season.pass_until(5 + 21 * 24 - 1)
  var colony = season.colony
  expect crew_of(colony, :cutter).brood == 1 and census.adults_at(colony, :cutter, colony.now) == 2
  colony.pass_hour()
  expect crew_of(colony, :cutter).brood == 0 and census.adults_at(colony, :cutter, colony.now) == 3
  expect colony.garden.wages == 193
}

test "an order is refused without the fungus, or if it couldn't hatch by the flight" {
  var colony = Colony.found(calm_forest)
  expect colony.order(:queen) fails Refusal.too_poor

  colony = season_at(days(112), turns: savers_turns(2), forest: Forest.grow(2)).colony
  colony.order(:queen)
  colony.pass_hour()
  expect colony.order(:queen) fails Refusal.too_late
  colony.order(:gardener)
  expect census.adults_at(colony, :queen, flight_hour) == 1
}
