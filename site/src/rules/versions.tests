// A save is only its moves, so any edit to what they replay to needs a new version of the rules.
import codec
import json
import sha256 { Sha256 }

import ./calendar { flight_hour }
import ./castes { Caste, Job }
import ./forest { Forest, Seed }
import ./plants { Plant }
import ./season { Season, rules_version }

// There's a row for each version. Never edit one: raise `rules_version` in season.stet, and add a
// row with the fingerprint that the failing test shows.
const fingerprints: List<(Int, Text)> = [(1, "fba9c45e5355827a")]

// Samples came later in version 1, and changed no season that has none. So their seasons have rows
// of their own, which are kept in the same way.
const sample_fingerprints: List<(Int, Text)> = [(1, "031b60c4c7e2c309")]

// So did giving up.
const giving_up_fingerprints: List<(Int, Text)> = [(1, "7a8fbc9db1115caa")]

test "saves replay as they did when this version of the rules was recorded" {
  set_time_limit(120s)
  version = json.parse(json.encode(Season(1).save())).at("version").int()
  expect fingerprints.last() == (version, fingerprint())
  expect fingerprints.map(row => row.0) == List.filled_by(version, i => i + 1)
}

test "saves with samples replay as they did when this version of the rules was recorded" {
  set_time_limit(120s)
  var hash = Sha256()
  for seed in 1..=6 { add_season(edit hash, seed, even, takes_samples: true) }
  add_season(edit hash, 2, even + List.filled(9, Caste.carrier), takes_samples: true)
  expect sample_fingerprints.last() == (rules_version, Text(codec.hex(hash.digest())[..16]))
}

test "saves that give up replay as they did when this version of the rules was recorded" {
  set_time_limit(120s)
  var hash = Sha256()
  for seed in 1..=6 {
    add_season(edit hash, seed, even, takes_samples: seed % 2 == 0, gives_up: true)
  }

  expect giving_up_fingerprints.last() == (rules_version, Text(codec.hex(hash.digest())[..16]))
}

const even: List<Caste> = [
  :cutter, :carrier, :gardener, :hauler, :carrier, :gardener, :carrier, :gardener, :hauler,
]

// This covers every forest, and whole seasons in which each strange plant is sometimes bitter and
// sometimes not. Their moves are fixed here, since a change to the steward changes no save.
fn fingerprint() -> Text {
  var hash = Sha256()
  for seed in 1..=9999 {
    forest = Forest.grow(seed)
    for plant in forest.bitter { hash.add(plant.name) }
    for it in forest.puddles { hash.add("{it.side.name} {it.from_day} {it.until_day};") }
  }

  for seed in 1..=6 { add_season(edit hash, seed, even) }
  for job in Job.all {
    add_season(edit hash, 2, even + List.filled(9, job.specialist))
  }

  add_season(edit hash, 1, [:queen])
  codec.hex(hash.digest())[..16]
}

// The player opens a trail every two weeks. It orders the castes of `mix` in turn, as fast as it
// can, but for a spell of saving for queens. It tries to order at the start of each late day, which
// finds the last hour for each caste. One that takes samples asks for one every day, and opens no
// trail for six weeks. One that gives up tries to on every plant, every six hours.
fn add_season(
  edit hash: Sha256,
  seed: Seed,
  mix: [Caste],
  takes_samples: Bool = false,
  gives_up: Bool = false,
) {
  var season = Season(seed), ordered = 0
  for hour in 0..flight_hour {
    if gives_up and hour % 6 == 0 {
      for plant in Plant.all { _ = season.make(:give_up(plant)) }
    }

    if takes_samples and hour % 24 == 0 {
      _ = season.make(:sample(Plant.all[(seed + hour / 24) % 6]))
    }

    if hour % 336 == 0 and (hour >= 3 * 336 or not takes_samples) {
      _ = season.make(:open_trail(Plant.all[(seed + hour / 336) % 6]))
    }

    if hour < 80 * 24 and season.make(:order(mix[ordered % mix.size])) { ordered += 1 }
    if hour >= 112 * 24 and hour % 24 <= 1 {
      for caste in Caste.all { _ = season.make(:order(caste)) }
    }

    season.pass_until(hour + 1)
    if season.colony.now % 24 == 0 { hash.add(state_of(season)) }
  }

  hash.add(json.encode(season.save()))
  hash.add(state_of(Season.restore(season.save())))
}

fn state_of(season: Season) -> Text {
  colony = season.colony
  (garden, line) = (colony.garden, colony.line)
  var state = "{garden.fungus} {garden.grown} {garden.lost_to_mold} {garden.blight_to_come};"
  state.add("{line.waste} {line.store.map(leaf => leaf.name).join(" ")};")
  for plant in Plant.all {
    patch = line.patch(plant)
    standing = colony.standing_of(plant)
    state.add("{standing.name} {patch.ripe} {patch.cut} {garden.lost_to(plant)};")
  }

  for ant in colony.ants {
    state.add("{ant.caste.name} {ant.hatches_at()} {ant.dies_at()};")
    if ant.task is some(task) { state.add("{task.chore.job().name} {task.done_at};") }
  }

  state
}
