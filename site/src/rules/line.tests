test "a leaf moves from each backlog to the next" {
  var line = Line()
  expect line.backlogs() == Backlogs { cut: 14 }
  line.pass_on(line.take_load(:cut, :plant(:hibiscus)))
  expect line.backlogs() == Backlogs { cut: 13, carry: 1 }
  line.pass_on(line.take_load(:carry, :store))
  expect line.backlogs() == Backlogs { cut: 13, tend: 1 } and line.store == [:hibiscus]
  line.pass_on(line.take_load(:tend, :garden))
  expect line.backlogs() == Backlogs { cut: 13, haul: 1 }
  line.pass_on(line.take_load(:haul, :dump))
  expect line.backlogs() == Backlogs { cut: 13 }
}

test "a load that's put back leaves the line as it was" (job: Job) {
  var line = Line()
  for chore in [Chore.cut(:cassava), :carry(:fig), :carry(:lemon), :tend(:fig)] {
    line.pass_on(chore)
  }

  before = line
  line.put_back(line.take_load(job, :garden))
  expect line == before
}

test "a cutter stays on its plant, and a new one goes to the plant with most leaves" {
  var line = Line()
  line.set_trail(:guava, :open)
  expect line.take_load(:cut, :plant(:cassava)) == :cut(:cassava)
  expect line.take_load(:cut, :nursery) == :cut(:guava)
}

test "a rejected plant's leaves are in no backlog" {
  var line = Line()
  line.pass_on(line.take_load(:cut, :plant(:cassava)))
  line.set_trail(:cassava, :rejected)
  expect line.backlogs() == Backlogs { cut: 7 }
  expect line.take_load(:cut, :plant(:cassava)) == :cut(:hibiscus)
}

test "a plant ripens leaves at its own rate, up to its limit" {
  var line = Line()
  for _ in 0..7 { _ = line.take_load(:cut, :plant(:cassava)) }
  for hour in 1..=42 { line.ripen(hour) }
  expect line.patch(:cassava).ripe == 3 and line.patch(:hibiscus).ripe == 7
}

test "big piles wilt, and what wilts in the store becomes waste" {
  var line = Line()
  for _ in 0..25 { line.pass_on(:carry(:fig)) }
  for _ in 0..12 { line.pass_on(:cut(:cassava)) }
  for _ in 0..11 { line.pass_on(:cut(:hibiscus)) }
  line.wilt()
  expect line.backlogs() == Backlogs { cut: 14, carry: 22, tend: 23, haul: 2 }
  expect line.wilted == 3
}

test "samples' leaves are cut and carried before any other, the earlier sample's first" {
  var line = Line()
  for plant in [Plant.fig, :guava] { line.start_sample(plant) }
  expect line.backlogs() == Backlogs { cut: 20 }
  plants = List.filled(3, Plant.fig) + List.filled(3, Plant.guava) + List.filled(5, Plant.cassava)
  for plant in plants { expect line.take_load(:cut, :plant(:cassava)) == :cut(plant) }
  for plant in plants.reversed() { line.pass_on(:cut(plant)) }
  expect line.backlogs() == Backlogs { cut: 9, carry: 11 }
  for plant in plants { expect line.take_load(:carry, :store) == :carry(plant) }
}

test "a sample's leaf is wanted again if its cutter dies, but not if its carrier does" {
  var line = Line()
  line.start_sample(:fig)
  line.put_back(line.take_load(:cut, :store))
  expect line.backlogs() == Backlogs { cut: 17 }
  line.pass_on(line.take_load(:cut, :store))
  line.put_back(line.take_load(:carry, :store))
  expect line.backlogs() == Backlogs { cut: 16, carry: 1 }
}

test "a sample's leaves lose their priority when its trail is opened" {
  var line = Line()
  line.start_sample(:fig)
  line.pass_on(line.take_load(:cut, :store))
  line.set_trail(:fig, :open)
  for _ in 0..2 { line.pass_on(line.take_load(:cut, :plant(:cassava))) }
  expect line.take_load(:carry, :store) == :carry(:cassava)
}
