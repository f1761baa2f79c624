import ./castes { Backlogs }
import ./games {
  at, calm_forest, four_cutters, lemon_opened, lemon_strikes, lemon_strikes_again, orders,
  season_at, spendthrifts_season,
}

const bitter_in_the_east = Forest { ..calm_forest, bitter: [:lemon, :fig] }

test "foragers bring a bitter plant home for days, and reject it after its fourth blight" {
  var colony = Colony.found(bitter_in_the_east)
  expect colony.open_trail(:lemon) and not colony.open_trail(:lemon)
  while colony.line.trail(:lemon) == :open { colony.pass_hour() }

  blights = colony.garden.blights
  expect blights.map(blight => blight.loss) == [12, 12, 12, 12]
  expect blights.all(blight => blight.plant == :lemon and blight.struck_at == blight.fed_at + 144)
  expect colony.now == blights[3].struck_at
  expect not colony.open_trail(:lemon)

  // No forager sets out for it again, and the bitter fig that was never tried isn't rejected.
  rejected_at = colony.now
  for _ in 0..days(20) {
    colony.pass_hour()
    for ant in colony.ants {
      if ant.task is some(task) and task.chore.source() == :plant(:lemon) {
        expect task.started_at < rejected_at
      }
    }
  }

  expect colony.line.trail(:fig) == :unexplored
}

test "each blight comes 144 hours after a gardener was seen to finish a leaf of its plant" {
  var colony = season_at(0, turns: lemon_opened, forest: bitter_in_the_east).colony
  var finished_at = List<Int>()
  var struck_at = List<Int>()
  for _ in 0..days(40) {
    before = colony
    colony.pass_hour()
    for i, ant in before.ants {
      if ant.task?.chore == some(:tend(:lemon))
          and colony.ants[i].task != ant.task
          and ant.stage(colony.now) == :adult {
        finished_at.push(colony.now)
      }
    }

    for _ in before.garden.blights.size..colony.garden.blights.size { struck_at.push(colony.now) }
  }

  expect struck_at.size >= 4 and struck_at == finished_at.map(hour => hour + 144)
}

test "spending every hour doesn't make a bitter plant pay, or put off its rejection" {
  expect spendthrifts_season(lemon_strikes - 1).colony.garden.fungus == 3
  expect spendthrifts_season(lemon_strikes).colony.garden.lost_to(:lemon) == 24
  expect spendthrifts_season(lemon_strikes_again - 1).colony.line.trail(:lemon) == :open
  expect spendthrifts_season(lemon_strikes_again).colony.line.trail(:lemon) == :rejected

  // Its 24 leaves grew 192.
  garden = spendthrifts_season(days(60)).colony.garden
  expect garden.blights.size == 24 and garden.lost_to(:lemon) == 288
}

test "a player who spends nothing loses as much to the lemon" {
  var season = season_at(lemon_strikes_again - 1, turns: lemon_opened)
  expect season.colony.line.trail(:lemon) == :open
  season.pass_until(lemon_strikes_again)
  expect season.colony.line.trail(:lemon) == :rejected
  season.pass_until(days(60))
  garden = season.colony.garden
  expect (garden.lost_to(:lemon), garden.lost_to_mold, garden.fungus) == (288, 83, 149)
}

test "a wholesome plant is never rejected" {
  turns = [at(0, :open_trail(:guava))]
  colony = season_at(days(60), turns: turns, forest: bitter_in_the_east).colony
  expect colony.line.trail(:guava) == :open and colony.garden.blights.is_empty()
}

test "too many cutters move the backlog on to carrying" {
  turns = four_cutters + [at(0, :open_trail(:guava))]
  var season = season_at(days(20), turns: turns, forest: calm_forest)
  Backlogs { cut, carry, .. } = season.colony.line.backlogs()
  expect cut > 20 and carry < 5
  season.pass_until(days(34))
  expect season.colony.line.backlogs().carry > 12
}

test "no ant starts to fill in at a job while one that's made for it is idle" {
  turns = orders(2, :cutter) + orders(2, :carrier) + orders(2, :gardener) + orders(1, :hauler)
  var colony = season_at(0, turns: turns, forest: calm_forest).colony, fill_ins = 0
  for _ in 0..days(50) {
    colony.pass_hour()
    for ant in colony.ants {
      task = ant.task else continue
      specialist = task.chore.job().specialist
      if task.started_at < colony.now or specialist == ant.caste { continue }
      fill_ins += 1
      expect not colony.ants.any(other => other.caste == specialist and other.is_idle(colony.now))
    }
  }

  expect fill_ins > 0
}

test "a carrier that sets out while a puddle lies on its side is away for a day longer" {
  puddles = [Puddle { side: :west, from_day: 5, until_day: 12 }]
  var colony = Colony.found(Forest { seed: 1, puddles }), wet_trips = 0, dry_trips = 0
  for _ in 0..days(20) {
    before = colony
    colony.pass_hour()
    for i, ant in before.ants {
      task = ant.task else continue
      :carry(plant) = task.chore else continue
      if ant.caste != :carrier or ant.place != :store or colony.ants[i].task == task { continue }
      is_wet = plant == :hibiscus and 120 <= task.started_at < 288
      expect colony.now - task.started_at == if is_wet { 74 } else { 50 }
      if is_wet { wet_trips += 1 } else { dry_trips += 1 }
    }
  }

  expect wet_trips > 0 and dry_trips > 0
}
