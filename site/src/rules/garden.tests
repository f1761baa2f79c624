test "a bitter leaf grows fungus, and kills half as much again six days later" {
  var garden = Garden(100)
  garden.feed(:fig, true, 10)
  garden.digest(153)
  expect garden.fungus == 112 and garden.lost_to(:fig) == 0
  garden.digest(154)
  expect garden.fungus == 94 and garden.lost_to(:fig) == 18 and garden.lost_to(:lemon) == 0
  garden.digest(900)
  expect garden.fungus == 94
}

test "a wholesome leaf never does harm" {
  var garden = Garden(0)
  garden.feed(:guava, false, 0)
  garden.digest(143)
  expect garden.found_wholesome.is_empty()
  garden.digest(144)
  expect garden.found_wholesome == [:guava]
  expect garden.fungus == 9 and garden.blights.is_empty()
}

test "poison that finds the garden bare does no harm" {
  var garden = Garden(0)
  garden.feed(:lemon, true, 0)
  garden.pay(8)
  garden.digest(144)
  expect garden.fungus == 0 and garden.blights.is_empty() and garden.found_wholesome.is_empty()
}

test "each load of waste beyond twelve costs one fungus a day, while there is any" {
  var garden = Garden(10)
  garden.suffer_mold(12)
  expect garden.fungus == 10
  garden.suffer_mold(15)
  expect garden.fungus == 7
  garden.suffer_mold(99)
  expect garden.fungus == 0 and garden.lost_to_mold == 10
}
