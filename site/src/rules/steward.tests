import ./advice { advise }
import ./forest { Forest }

test "the steward raises at least 14 queens, and has a living nest to see them off" {
  colony = play(each(1..=12), flight_hour).colony
  expect census.adults_at(colony, :queen, flight_hour) >= 14 and census.workers(colony) >= 10
}

test "the steward takes samples, and opens only plants that it knows are wholesome" {
  set_time_limit(120s)
  seed = each(1, 2, 3, 4, 5, 6, 7, 8, 9, 10, 11, 12, 77)
  var season = Season(seed)
  for turn in play(seed, flight_hour).save().turns {
    season.pass_until(turn.hour)
    if turn.move is :open_trail(plant) {
      tag = season.colony.tag_of(plant)
      expect tag.standing == :wholesome or tag.must_be == some(:wholesome)
    }

    expect season.make(turn.move)
  }

  expect season.colony.line.sampled.size >= 2
}

test "a colony of just one size of worker never affords a flight" {
  job = Job.all[each(0..4)]
  var colony = Colony.found(Forest.grow(2))
  while colony.now < last_call_hour {
    colony.pass_hour()
    colony.order(if colony.now < days(40) { job.specialist } else { :queen }) catch _ { continue }
  }

  expect census.adults_at(colony, :queen, flight_hour) < 3
}

// The forests differ only in which plants are bitter, and the steward runs both colonies.
test "nothing gives a bitter plant away until the garden has digested a strange leaf" {
  forest = Forest.grow(1)
  var one = Colony.found(Forest { ..forest, bitter: [:lemon, :guava] })
  var other = Colony.found(Forest { ..forest, bitter: [:cecropia, :fig] })
  var first_fed_at: Int? = none
  while first_fed_at != one.now - 144 {
    expect Plant.all.all(plant => one.tag_of(plant) == other.tag_of(plant))
    expect advise(one) == advise(other)
    expect one.ants == other.ants and one.line == other.line
    expect one.garden.fungus == other.garden.fungus and next_move(one) == next_move(other)
    if first_fed_at is none and one.ants.any(ant => feeds_a_strange_leaf(ant, one.now + 1)) {
      first_fed_at = one.now + 1
    }

    step(edit one)
    step(edit other)
  }

  expect Plant.all.any(plant => one.standing_of(plant) == :harmful)
  expect Plant.all.all(plant => other.standing_of(plant) != :harmful)
}

fn feeds_a_strange_leaf(ant: Ant, hour: Int) -> Bool {
  task = ant.task else return false
  task.done_at == hour and task.chore is :tend(plant) and not plant.is_familiar()
}

fn step(edit colony: Colony) {
  match next_move(colony) {
    some(:order(caste)) => _ = colony.order(caste) catch _ {}
    some(:open_trail(plant)) => _ = colony.open_trail(plant)
    some(:sample(plant)) => _ = colony.sample(plant)
    some(:give_up(_)) => panic("the steward never gives up")
    none => {}
  }

  colony.pass_hour()
}
