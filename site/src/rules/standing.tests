import ./games {
  at, both_bitter_sampled, both_wholesome_sampled, cecropia_strikes, guava_proves_wholesome,
  lemon_must_be_bitter, lemon_sampled, lemon_sampled_late, lemon_strikes, season_at,
}

// Each plant's own standing, and what its tag says that it must be.
fn known_of(colony: Colony, plants: [Plant]) -> List<(Standing, Taste?)> {
  plants.map(plant => (colony.tag_of(plant).standing, colony.tag_of(plant).must_be))
}

test "once two strange plants have proved wholesome, the others must be bitter" {
  var season = season_at(guava_proves_wholesome - 1, turns: both_wholesome_sampled)
  expect known_of(season.colony, [:guava, :lemon, :cecropia])
    == [(:sampling, none), (:untried, none), (:untried, none)]
  season.pass_until(guava_proves_wholesome)
  expect known_of(season.colony, [:guava, :lemon, :cecropia])
    == [(:wholesome, none), (:untried, :bitter), (:untried, :bitter)]
  expect not season.make(:sample(:lemon)) and season.make(:open_trail(:lemon))
}

test "a sample that must be bitter still awaits its verdict, and its tag offers nothing" {
  colony = season_at(lemon_must_be_bitter, turns: lemon_sampled_late).colony
  expect colony.awaits_verdict()
  expect colony.tag_of(:lemon) == Tag {
    standing: :sampling,
    must_be: :bitter,
    can_sample: false,
    can_open: false,
    can_give_up: false,
  }
}

test "once two plants have done harm, the others must be wholesome" {
  var season = season_at(cecropia_strikes - 1, turns: both_bitter_sampled)
  expect known_of(season.colony, [:cecropia, :fig, :guava])
    == [(:sampling, none), (:untried, none), (:untried, none)]
  season.pass_until(cecropia_strikes)
  expect season.colony.garden.lost_to(:cecropia) == 15
  expect known_of(season.colony, [:cecropia, :fig, :guava])
    == [(:harmful, none), (:untried, :wholesome), (:untried, :wholesome)]
  expect not season.make(:sample(:fig)) and season.make(:open_trail(:fig))
}

test "a verdict by trail counts just as one by sample does" {
  var season = season_at(0, turns: [at(0, :open_trail(:fig)), at(0, :sample(:guava))])
  expect known_of(season.colony, [:lemon]) == [(:untried, none)]
  season.pass_until(days(40))
  expect known_of(season.colony, [:fig, :guava, :lemon])
    == [(:wholesome, none), (:wholesome, none), (:untried, :bitter)]
}

test "a plant that awaits its verdict is known to be wholesome once two others have done harm" {
  var season = season_at(lemon_strikes, turns: lemon_sampled)
  expect season.make(:open_trail(:cecropia))
  while season.colony.garden.leaves_from(:cecropia) == 0 {
    season.pass_until(season.colony.now + 1)
  }

  expect season.make(:sample(:fig))
  season.pass_until(season.colony.now + 143)
  expect not Plant.all.any(plant => season.colony.is_safe_to_open(plant))
  season.pass_until(season.colony.now + 1)
  expect known_of(season.colony, [:fig, :guava]) == [(:sampling, none), (:untried, :wholesome)]
  expect Plant.all.filter(plant => season.colony.is_safe_to_open(plant)) == [:guava, :fig]
}
