// A save is only its moves, so any edit to what they replay to needs a new version of the rules.
// This file notices such an edit. It plays fixed seasons, and compares a fingerprint of each day of
// them with what was recorded.
//
// If the test fails and you didn't mean to change the rules, mend the code. If you did, raise
// `rules_version` in season.stet, and add the row that the failing test then shows. Never edit a
// row. The moves are written out here, so that no change to the steward or to another test's games
// can alter them.
import codec
import json
import sha256 { Sha256 }

import ./calendar { flight_hour }
import ./castes { Caste, Job }
import ./forest { Forest, Seed }
import ./plants { Plant }
import ./season { Move, Season, rules_version }

// Each fingerprint is of the players with the same name, below. `trails` also has every forest.
data Fingerprints { version: Int, trails: Text, samples: Text, giving_up: Text }

const recorded: List<Fingerprints> = [
  Fingerprints {
    version: 1,
    trails: "fba9c45e5355827a",
    samples: "031b60c4c7e2c309",
    giving_up: "7a8fbc9db1115caa",
  },
]

test "saves replay as they did when this version of the rules was recorded" {
  set_time_limit(120s)
  expect recorded.last() == Fingerprints {
    version: rules_version,
    trails: fingerprint(trail_players(), start: every_forest()),
    samples: fingerprint(sample_players()),
    giving_up: fingerprint(giving_up_players()),
  }

  expect recorded.map(row => row.version) == List.filled_by(rules_version, i => i + 1)
  expect json.parse(json.encode(Season(1).save())).at("version").int() == rules_version
}

// A player keeps its habits, in their order, and then orders the castes of its mix in turn.
data Player { seed: Seed, habits: List<Habit>, mix: List<Caste> = even }

type Habit = give_up | sample | open_trails(from_day: Int)

const opening: List<Habit> = [:open_trails(0)]
const sampling: List<Habit> = [:sample, :open_trails(42)]

const even: List<Caste> = [
  :cutter, :carrier, :gardener, :hauler, :carrier, :gardener, :carrier, :gardener, :hauler,
]

// Each strange plant is bitter in some of these forests, and wholesome in others.
const seeds: List<Seed> = [1, 2, 3, 4, 5, 6]

fn trail_players() -> List<Player> {
  seeds.map(seed => Player { seed, habits: opening })
    + Job.all.map(job => Player { seed: 2, habits: opening, mix: mostly(job.specialist) })
    + [Player { seed: 1, habits: opening, mix: [:queen] }]
}

fn sample_players() -> List<Player> {
  seeds.map(seed => Player { seed, habits: sampling })
    + [Player { seed: 2, habits: sampling, mix: mostly(:carrier) }]
}

fn giving_up_players() -> List<Player> {
  seeds.map(seed => Player {
    seed,
    habits: [Habit.give_up] + (if seed % 2 == 0 { sampling } else { opening }),
  })
}

fn mostly(caste: Caste) -> List<Caste> { even + List.filled(9, caste) }

// A habit tries to give up on every plant every six hours, to sample one every day, or to open one
// every two weeks. The rules refuse most of these moves.
fn moves_of(habit: Habit, seed: Seed, hour: Int) -> List<Move> {
  match habit {
    :give_up if hour % 6 == 0 => Plant.all.map(plant => Move.give_up(plant))
    :sample if hour % 24 == 0 => [:sample(Plant.all[(seed + hour / 24) % 6])]
    :open_trails(from_day) if hour % 336 == 0 and hour >= from_day * 24 => [
      :open_trail(Plant.all[(seed + hour / 336) % 6]),
    ]
    else => []
  }
}

fn every_forest() -> Sha256 {
  var hash = Sha256()
  for seed in 1..=9999 {
    forest = Forest.grow(seed)
    for plant in forest.bitter { hash.add(plant.name) }
    for it in forest.puddles { hash.add("{it.side.name} {it.from_day} {it.until_day};") }
  }

  hash
}

fn fingerprint(players: [Player], start: Sha256 = Sha256()) -> Text {
  var hash = copy start
  for player in players { add_season(edit hash, player) }
  codec.hex(hash.digest())[..16]
}

// The player orders as fast as it can up to day 80, and then saves for queens. From day 112 it
// tries every caste at the start of each day, which finds the last hour for each.
fn add_season(edit hash: Sha256, player: Player) {
  Player { seed, habits, mix } = player
  var season = Season(seed), ordered = 0
  for hour in 0..flight_hour {
    for habit in habits {
      for move in moves_of(habit, seed, hour) { _ = season.make(move) }
    }

    if hour < 80 * 24 and season.make(:order(mix[ordered % mix.size])) { ordered += 1 }
    if hour >= 112 * 24 and hour % 24 <= 1 {
      for caste in Caste.all { _ = season.make(:order(caste)) }
    }

    season.pass_until(hour + 1)
    if season.colony.now % 24 == 0 { hash.add(state_of(season)) }
  }

  hash.add(json.encode(season.save()))
  hash.add(state_of(Season.restore(season.save())))
}

// This has the names of castes, plants, jobs and standings, so renaming one changes a fingerprint.
fn state_of(season: Season) -> Text {
  colony = season.colony
  (garden, line) = (colony.garden, colony.line)
  var state = "{garden.fungus} {garden.grown} {garden.lost_to_mold} {garden.blight_to_come};"
  state.add("{line.waste} {line.store.map(leaf => leaf.name).join(" ")};")
  for plant in Plant.all {
    patch = line.patch(plant)
    standing = colony.standing_of(plant)
    state.add("{standing.name} {patch.ripe} {patch.cut} {garden.lost_to(plant)};")
  }

  for ant in colony.ants {
    state.add("{ant.caste.name} {ant.hatches_at()} {ant.dies_at()};")
    if ant.task is some(task) { state.add("{task.chore.job().name} {task.done_at};") }
  }

  state
}
