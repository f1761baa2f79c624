import ../helpers { spendthrifts_season }
import ./castes { Backlogs }
import ./steward

fn calm_colony(bitter: List<Plant> = []) -> Colony { Colony.found(Forest { seed: 1, bitter }) }

fn pass_hours(edit colony: Colony, hours: Int) {
  for _ in 0..hours { colony.pass_hour() }
}

test "a colony starts with sixteen workers and 120 fungus" {
  colony = calm_colony()
  expect Caste.all.map(caste => colony.adults(caste, 0)) == [2, 5, 6, 3, 0]
  expect colony.garden.fungus == 120 and colony.garden.wages == 165
}

test "an ant is paid for when it's ordered, and hatches on the hour" {
  var colony = calm_colony()
  pass_hours(edit colony, 5)
  colony.order(:cutter)
  expect colony.garden.fungus == 92
  pass_hours(edit colony, 21 * 24 - 1)
  expect colony.brood(:cutter) == 1 and colony.adults(:cutter, colony.now) == 2
  colony.pass_hour()
  expect colony.brood(:cutter) == 0 and colony.adults(:cutter, colony.now) == 3
  expect colony.garden.wages == 193
}

test "an order is refused without the fungus, or if it couldn't hatch by the flight" {
  var colony = calm_colony()
  expect colony.order(:queen) fails Refusal.too_poor

  // This colony has been saving since day 76, and has no queens yet.
  colony = steward.play(2, days(76)).colony
  pass_hours(edit colony, days(112 - 76))
  colony.order(:queen)
  colony.pass_hour()
  expect colony.order(:queen) fails Refusal.too_late
  colony.order(:gardener)
  expect colony.adults(:queen, flight_hour) == 1
}

test "foragers bring a bitter plant home for days, and reject it after its fourth blight" {
  var colony = calm_colony(bitter: [:lemon, :fig])
  expect colony.open_trail(:lemon) and not colony.open_trail(:lemon)
  while colony.line.trail(:lemon) == :open { colony.pass_hour() }

  blights = colony.garden.blights
  expect blights.map(blight => blight.loss) == [12, 12, 12, 12]
  expect blights.all(blight => blight.plant == :lemon and blight.struck_at == blight.fed_at + 144)
  expect colony.now == blights[3].struck_at
  expect not colony.open_trail(:lemon)

  // No forager sets out for it again, and the bitter fig that was never tried isn't rejected.
  rejected_at = colony.now
  for _ in 0..days(20) {
    colony.pass_hour()
    for ant in colony.ants {
      if ant.task is some(task) and task.chore.source() == :plant(:lemon) {
        expect task.started_at < rejected_at
      }
    }
  }

  expect colony.line.trail(:fig) == :unexplored
}

test "each blight comes 144 hours after a gardener was seen to finish a leaf of its plant" {
  var colony = calm_colony(bitter: [:lemon, :fig])
  var finished_at = List<Int>()
  var struck_at = List<Int>()
  _ = colony.open_trail(:lemon)
  for _ in 0..days(40) {
    before = colony
    colony.pass_hour()
    for i, ant in before.ants {
      if ant.task?.chore == some(:tend(:lemon))
          and colony.ants[i].task != ant.task
          and ant.stage(colony.now) == :adult {
        finished_at.push(colony.now)
      }
    }

    for _ in before.garden.blights.size..colony.garden.blights.size { struck_at.push(colony.now) }
  }

  expect struck_at.size >= 4 and struck_at == finished_at.map(hour => hour + 144)
}

test "spending every hour doesn't make a bitter plant pay, or put off its rejection" {
  expect spendthrifts_season(342).colony.garden.fungus == 3
  expect spendthrifts_season(343).colony.garden.lost_to(:lemon) == 24
  expect spendthrifts_season(364).colony.line.trail(:lemon) == :open
  expect spendthrifts_season(365).colony.line.trail(:lemon) == :rejected

  // Its 24 leaves grew 192.
  garden = spendthrifts_season(days(60)).colony.garden
  expect garden.blights.size == 24 and garden.lost_to(:lemon) == 288
}

test "a player who spends nothing loses as much to the lemon" {
  var colony = Colony.found(Forest.grow(1))
  _ = colony.open_trail(:lemon)
  while colony.line.trail(:lemon) == :open { colony.pass_hour() }
  expect colony.now == 365
  pass_hours(edit colony, days(60) - 365)
  garden = colony.garden
  expect (garden.lost_to(:lemon), garden.lost_to_mold, garden.fungus) == (288, 83, 149)
}

test "a wholesome plant is never rejected" {
  var colony = calm_colony(bitter: [:lemon, :fig])
  _ = colony.open_trail(:guava)
  pass_hours(edit colony, days(60))
  expect colony.line.trail(:guava) == :open and colony.garden.blights.is_empty()
}

test "too many cutters move the backlog on to carrying" {
  var colony = calm_colony()
  _ = colony.open_trail(:guava)
  for _ in 0..4 { colony.order(:cutter) }
  pass_hours(edit colony, days(20))
  Backlogs { cut, carry, .. } = colony.line.backlogs()
  expect cut > 20 and carry < 5
  pass_hours(edit colony, days(14))
  expect colony.line.backlogs().carry > 12
}

test "no ant starts to fill in at a job while one that's made for it is idle" {
  var colony = calm_colony(), fill_ins = 0
  for caste in [Caste.cutter, :cutter, :carrier, :carrier, :gardener, :gardener, :hauler] {
    colony.order(caste)
  }

  for _ in 0..days(50) {
    colony.pass_hour()
    for ant in colony.ants {
      task = ant.task else continue
      specialist = task.chore.job().specialist
      if task.started_at < colony.now or specialist == ant.caste { continue }
      fill_ins += 1
      expect not colony.ants.any(other => other.caste == specialist and other.is_idle(colony.now))
    }
  }

  expect fill_ins > 0
}

test "a carrier that sets out while a puddle lies on its side is away for a day longer" {
  puddles = [Puddle { side: :west, from_day: 5, until_day: 12 }]
  var colony = Colony.found(Forest { seed: 1, puddles }), wet_trips = 0, dry_trips = 0
  for _ in 0..days(20) {
    before = colony
    colony.pass_hour()
    for i, ant in before.ants {
      task = ant.task else continue
      :carry(plant) = task.chore else continue
      if ant.caste != :carrier or ant.place != :store or colony.ants[i].task == task { continue }
      is_wet = plant == :hibiscus and 120 <= task.started_at < 288
      expect colony.now - task.started_at == if is_wet { 74 } else { 50 }
      if is_wet { wet_trips += 1 } else { dry_trips += 1 }
    }
  }

  expect wet_trips > 0 and dry_trips > 0
}
