import ./calendar { flight_hour }
import ./colony { queens_needed }
import ./forest { Forest, Seed }
import ./games { at, calm_forest, four_cutters, season_at, two_queens }
import ./steward

fn advice_on(day: Int) -> Advice { advise(season_at(days(day), forest: calm_forest).colony) }

test "the advice follows the season" {
  expect advice_on(0) == :begin
  expect advice_on(5) == :grow_and_sample
  expect advice_on(76) == :none_left(:cutter)
  expect advise(steward.play(2, days(89)).colony) == :save_for_queens
  expect advise(season_at(days(111), turns: four_cutters, forest: calm_forest).colony) == :died_out
}

test "a colony that has only queens left, and no fungus, has died out" {
  colony = season_at(days(100), turns: two_queens).colony
  expect census.workers(colony) == 0 and colony.garden.fungus < 5
  expect advise(colony) == :died_out
}

test "a colony with savings isn't told that it has no fungus, when it's just too late to order" {
  colony = season_at(days(130), forest: Forest.grow(35)).colony
  expect census.workers(colony) == 0 and colony.garden.fungus == 197
  expect advise(colony) == :wait_for_flight
}

test "the last call is only for a colony that can afford a queen" {
  turns = steward.play(2, days(108)).save().turns
  var colony = season_at(days(112), turns: turns, forest: Forest.grow(2)).colony
  expect advise(colony) == :last_call
  while colony.garden.fungus >= 200 { colony.order(:queen) }
  expect advise(colony) == :wait_for_flight
}

test "it warns of old age while there's still time to order" {
  expect advice_on(15) == :grow_and_sample
  expect advice_on(16) == :replace(:gardener)
}

test "it names the job that's behind" {
  var season = season_at(days(20), turns: four_cutters, forest: calm_forest)
  expect bottleneck(season.colony) is none
  season.pass_until(days(32))
  expect bottleneck(season.colony) == some(:carry)
  season.pass_until(days(35))
  expect bottleneck(season.colony) == some(:tend)
}

// This player looks once a day, and does just what it's told. The advice doesn't say which plant to
// sample, so it goes by the order of `plants`.
fn follow_advice(seed: Seed, plants: [Plant]) -> Int {
  even_mix: List<Caste> = [
    :cutter, :carrier, :gardener, :hauler, :carrier, :gardener, :carrier, :gardener, :hauler,
  ]
  var colony = Colony.found(Forest.grow(seed)), turn = 0
  while colony.now < flight_hour {
    for _ in 0..30 {
      advice = advise(colony)
      if advice == :wait_for_verdict { break }
      if advice is :open_a_trail(plant) {
        expect colony.open_trail(plant) and not colony.forest.bitter.has(plant)
        continue
      }

      if advice is :take_a_sample | :grow_and_sample {
        expect plants.any(plant => colony.sample(plant))
        continue
      }

      caste = match advice {
        :replace(caste) | :none_left(caste) => caste
        :relieve(job) => job.specialist
        :save_for_queens | :last_call | :wait_for_flight => :queen
        else => even_mix[turn % even_mix.size]
      }

      colony.order(caste) catch _ { break }
      if advice is :begin | :grow_evenly | :help_is_coming(_) { turn += 1 }
    }

    for _ in 0..24 { colony.pass_hour() }
  }

  census.queens(colony)
}

test "a player who follows the advice raises a flight" {
  plants = each([Plant.lemon, :guava, :cecropia, :fig], [Plant.fig, :cecropia, :guava, :lemon])
  expect follow_advice(each(1..=12), plants) >= queens_needed
}

test "it asks for more ants at the job that's behind, until plenty are on the way" {
  turns = four_cutters + [at(0, :open_trail(:guava))]
  var colony = season_at(days(32), turns: turns, forest: calm_forest).colony
  while advise(colony) is :replace(caste) { colony.order(caste) }

  // Three of the five carriers are old, so it takes six brood to add half as many again.
  while crew_of(colony, :carrier).brood < 6 {
    expect advise(colony) == :relieve(:carry)
    colony.order(:carrier)
  }

  expect advise(colony) == :help_is_coming(:carry)
}

test "while the line keeps up, it suggests a sample only if one can be taken" {
  var colony = season_at(days(5), forest: calm_forest).colony
  expect advise(colony) == :grow_and_sample
  expect colony.sample(:fig)
  expect advise(colony) == :grow_evenly
}
