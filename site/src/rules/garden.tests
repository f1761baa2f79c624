test "a bitter leaf grows fungus, and kills half as much again six days later" {
  var garden = Garden(100)
  garden.feed(:fig, true, 10)
  garden.digest(153)
  expect garden.fungus == 112 and garden.lost_to(:fig) == 0
  garden.digest(154)
  expect garden.fungus == 94 and garden.lost_to(:fig) == 18 and garden.lost_to(:lemon) == 0
  garden.digest(900)
  expect garden.fungus == 94
}

test "a wholesome leaf never does harm" {
  var garden = Garden(0)
  garden.feed(:guava, false, 0)
  garden.digest(143)
  expect garden.found_wholesome.is_empty()
  garden.digest(144)
  expect garden.found_wholesome == [:guava]
  expect garden.fungus == 9 and garden.blights.is_empty()
}

// Two lemon leaves have struck a garden that held 3.
fn blighted_garden() -> Garden {
  var garden = Garden(0)
  for _ in 0..2 { garden.feed(:lemon, true, 0) }
  garden.pay(13)
  garden.digest(144)
  garden
}

test "harm that the garden can't cover counts at once, and eats new fungus as it grows" {
  var garden = blighted_garden()
  expect garden.lost_to(:lemon) == 24 and garden.found_wholesome.is_empty()
  expect (garden.fungus, garden.blight_to_come, garden.lost_to_blight()) == (0, 21, 3)
  garden.feed(:fig, false, 145)
  expect (garden.fungus, garden.blight_to_come, garden.lost_to_blight()) == (0, 9, 15)
  garden.feed(:fig, false, 146)
  expect (garden.fungus, garden.blight_to_come, garden.lost_to_blight()) == (3, 0, 24)
  expect garden.lost_to(:lemon) == 24
}

test "mold that finds the garden bare eats nothing, and adds nothing to the blight to come" {
  var garden = blighted_garden()
  garden.suffer_mold(20)
  expect (garden.fungus, garden.blight_to_come, garden.lost_to_mold) == (0, 21, 0)
}

test "each load of waste beyond twelve costs one fungus a day, while there is any" {
  var garden = Garden(10)
  garden.suffer_mold(12)
  expect garden.fungus == 10
  garden.suffer_mold(15)
  expect garden.fungus == 7
  garden.suffer_mold(99)
  expect garden.fungus == 0 and garden.lost_to_mold == 10
}

test "blight that's still to come isn't yet lost" {
  var garden = Garden(290)
  for _ in 0..73 { garden.feed(:lemon, true, 0) }
  garden.digest(144)
  expect (garden.lost_to(:lemon), garden.blight_to_come) == (876, 2)
  expect (garden.grown, garden.lost_to_blight(), garden.fungus) == (874, 874, 0)
}
