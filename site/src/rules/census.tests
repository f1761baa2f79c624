import ./forest { Forest }

test "the forecast of adults comes true, day by day" {
  var colony = Colony.found(Forest.grow(3))
  for hour in 0..100 {
    colony.pass_hour()
    if hour % 23 == 0 { colony.order(Caste.all[hour % 4]) }
  }

  forecasts = Caste.all.map(caste => headcounts(colony.ants, caste))
  while colony.now < days(flight_day) {
    colony.pass_hour()
    if colony.now % 24 != 0 { continue }
    for i, caste in Caste.all {
      expect forecasts[i][colony.now / 24] == crew_of(colony, caste).adults
    }
  }

  expect has_died_out(colony)
}

test "a crew counts its idle, its brood, and those that will die before new brood hatches" {
  var colony = Colony.found(Forest { seed: 1 })
  colony.order(:gardener)
  colony.pass_hour()
  expect crew_of(colony, :gardener)
    == Crew { adults: 6, idle: 6, away: 0, aging: 0, brood: 1, days_to_next_hatch: 14 }

  // The two oldest gardeners die on days 27 and 30.
  while colony.now < days(16) { colony.pass_hour() }
  expect crew_of(colony, :gardener)
    is Crew { adults: 7, aging: 2, brood: 0, days_to_next_hatch: none, .. }
  expect not has_died_out(colony)
}

test "cutters that help to carry are counted as away" {
  var colony = Colony.found(Forest { seed: 1 })
  for _ in 0..4 { colony.order(:cutter) }
  while colony.now < days(28) { colony.pass_hour() }
  carrying = colony.ants.count(ant => ant.caste == :cutter and ant.task?.chore is some(:carry(_)))
  expect carrying == 3 and crew_of(colony, :cutter).away == 3
}

test "a colony hasn't died out while it has brood, or the fungus for some" {
  var colony = Colony.found(Forest { seed: 1 })
  while colony.now < days(63) { colony.pass_hour() }
  expect workers(colony) == 0 and colony.garden.fungus >= 5 and not has_died_out(colony)
  while colony.garden.fungus >= 5 { colony.order(:gardener) }
  expect workers(colony) == 0 and not has_died_out(colony)
}
