import ./castes { Backlogs }

fn line_with(chores: [Chore]) -> Line {
  var line = Line()
  for chore in chores { line.pass_on(chore) }
  line
}

test "a carrier is brood for 18 days, and then lives for 56" {
  ant = Ant(:carrier, 5)
  expect ant.stage(436) == :brood and ant.stage(437) == :adult
  expect ant.stage(1780) == :adult and ant.stage(1781) == :dead
}

test "brood takes no work" {
  var ant = Ant(:cutter, 0), line = Line()
  ant.look_for_work(edit line, Floods {}, 503)
  expect ant.task is none
  ant.look_for_work(edit line, Floods {}, 504)
  expect ant.task is not none and line.backlogs().cut == 13
}

test "a carrier's round trip is a day longer across a puddle" {
  for (floods, hours) in [
    (Floods {}, 50),
    (Floods { west: true }, 74),
    (Floods { east: true }, 50),
  ] {
    var ant = Ant(:carrier, -500, place: :store), line = line_with([:cut(:hibiscus)])
    ant.look_for_work(edit line, floods, 0)
    expect ant.work(edit line, hours - 1) is none
    expect ant.work(edit line, hours) == some(:carry(:hibiscus))
    expect line.store == [:hibiscus] and ant.is_idle(hours)
  }
}

test "a hauler that fills in as a gardener takes twice as long" {
  for (caste, hours) in [(Caste.gardener, 72), (Caste.hauler, 144)] {
    var ant = Ant(caste, -500, place: :garden), line = line_with([:carry(:fig)])
    ant.look_for_work(edit line, Floods {}, 0)
    expect ant.task?.done_at == hours
  }
}

test "an ant that dies on its way leaves its load for another" {
  var ant = Ant(:gardener, 0), line = line_with([:carry(:fig)])
  ant.look_for_work(edit line, Floods {}, 1340)
  expect line.backlogs() == Backlogs { cut: 14 }
  expect ant.work(edit line, 1344) is none
  expect ant.task is none and line.backlogs() == Backlogs { cut: 14, tend: 1 }
}

test "whatever its job, an ant that dies puts its load back where it was" {
  (caste, brought) = each(
    (Caste.cutter, Chore.haul),
    (Caste.carrier, Chore.cut(:cassava)),
    (Caste.gardener, Chore.carry(:fig)),
    (Caste.hauler, Chore.tend(:fig)),
  )
  var ant = Ant(caste, 0), line = line_with([brought])
  before = line
  ant.look_for_work(edit line, Floods {}, ant.dies_at() - 1)
  expect ant.task?.chore.job().specialist == some(caste) and line != before
  expect ant.work(edit line, ant.dies_at()) is none
  expect ant.task is none and line == before
}

test "an ant that's due to finish in the hour that it dies still delivers" {
  var ant = Ant(:gardener, 0, place: :garden), line = line_with([:carry(:fig)])
  ant.look_for_work(edit line, Floods {}, 1344 - 72)
  expect ant.work(edit line, 1344) == some(:tend(:fig))
  expect line.backlogs() == Backlogs { cut: 14, haul: 1 }
}
