import ./calendar { flight_hour }
import ./colony { queens_needed }
import ./forest { Forest }
import ./steward

fn advice_on(day: Int) -> Advice { advise(colony_on(day, [])) }

fn colony_on(day: Int, orders: [Caste]) -> Colony {
  var colony = Colony.found(Forest { seed: 1 })
  for caste in orders { colony.order(caste) }
  while colony.now < days(day) { colony.pass_hour() }
  colony
}

test "the advice follows the season" {
  expect advice_on(0) == :begin
  expect advice_on(5) == :grow_and_sample
  expect advice_on(76) == :none_left(:cutter)
  expect advise(steward.play(2, days(89)).colony) == :save_for_queens
  expect advise(colony_on(111, List.filled(4, Caste.cutter))) == :died_out
}

test "a colony that has only queens left, and no fungus, has died out" {
  var colony = Colony.found(Forest.grow(1))
  while colony.now < days(40) { colony.pass_hour() }
  for _ in 0..2 { colony.order(:queen) }
  while colony.now < days(100) { colony.pass_hour() }
  expect census.workers(colony) == 0 and colony.garden.fungus < 5
  expect advise(colony) == :died_out
}

test "a colony with savings isn't told that it has no fungus, when it's just too late to order" {
  var colony = Colony.found(Forest.grow(35))
  while colony.now < days(130) { colony.pass_hour() }
  expect census.workers(colony) == 0 and colony.garden.fungus == 197
  expect advise(colony) == :wait_for_flight
}

test "the last call is only for a colony that can afford a queen" {
  var colony = steward.play(2, days(108)).colony
  while colony.now < days(112) { colony.pass_hour() }
  expect advise(colony) == :last_call
  while colony.garden.fungus >= 200 { colony.order(:queen) }
  expect advise(colony) == :wait_for_flight
}

test "it warns of old age while there's still time to order" {
  expect advice_on(15) == :grow_and_sample
  expect advice_on(16) == :replace(:gardener)
}

test "it names the job that's behind" {
  cutters = List.filled(4, Caste.cutter)
  expect bottleneck(colony_on(20, cutters)) is none
  expect bottleneck(colony_on(32, cutters)) == some(:carry)
  expect bottleneck(colony_on(35, cutters)) == some(:tend)
}

// This player looks once a day, and does just what it's told. The advice doesn't say which plant to
// sample, so it goes by the order of `plants`.
fn follow_advice(seed: forest.Seed, plants: [Plant]) -> Int {
  even_mix: List<Caste> = [
    :cutter, :carrier, :gardener, :hauler, :carrier, :gardener, :carrier, :gardener, :hauler,
  ]
  var colony = Colony.found(Forest.grow(seed)), turn = 0
  while colony.now < flight_hour {
    for _ in 0..30 {
      advice = advise(colony)
      if advice == :wait_for_verdict { break }
      if advice is :open_a_trail(plant) {
        expect colony.open_trail(plant) and not colony.forest.bitter.has(plant)
        continue
      }

      if advice is :take_a_sample | :grow_and_sample {
        expect plants.any(plant => colony.sample(plant))
        continue
      }

      caste = match advice {
        :replace(caste) | :none_left(caste) => caste
        :relieve(job) => job.specialist
        :save_for_queens | :last_call | :wait_for_flight => :queen
        else => even_mix[turn % even_mix.size]
      }

      colony.order(caste) catch _ { break }
      if advice is :begin | :grow_evenly | :help_is_coming(_) { turn += 1 }
    }

    for _ in 0..24 { colony.pass_hour() }
  }

  census.queens(colony)
}

test "a player who follows the advice raises a flight" {
  plants = each([Plant.lemon, :guava, :cecropia, :fig], [Plant.fig, :cecropia, :guava, :lemon])
  expect follow_advice(each(1..=12), plants) >= queens_needed
}

test "it asks for more ants at the job that's behind, until plenty are on the way" {
  var colony = colony_on(0, List.filled(4, Caste.cutter))
  _ = colony.open_trail(:guava)
  while colony.now < days(32) { colony.pass_hour() }
  while advise(colony) is :replace(caste) { colony.order(caste) }

  // Three of the five carriers are old, so it takes six brood to add half as many again.
  while colony.brood(:carrier) < 6 {
    expect advise(colony) == :relieve(:carry)
    colony.order(:carrier)
  }

  expect advise(colony) == :help_is_coming(:carry)
}

test "while the line keeps up, it suggests a sample only if one can be taken" {
  var colony = colony_on(5, [])
  expect advise(colony) == :grow_and_sample
  expect colony.sample(:fig)
  expect advise(colony) == :grow_evenly
}
