test "every forest has two bitter plants, and neither is a familiar one" {
  for seed in 1..=9999 {
    bitter = Forest.grow(seed).bitter
    expect bitter.size == 2 and bitter[0] != bitter[1]
    expect not bitter.has(:hibiscus) and not bitter.has(:cassava)
  }
}

test "every forest has storms, which all fall within the season" {
  for seed in 1..=9999 {
    puddles = Forest.grow(seed).puddles
    expect puddles.size >= 4
    expect puddles.all(puddle => 0 < puddle.from_day < puddle.until_day < 140)
  }
}

test "a puddle floods its own side, for just its own days" {
  forest = Forest { seed: 1, puddles: [Puddle { side: :east, from_day: 2, until_day: 4 }] }
  expect forest.floods(47) == Floods {}
  expect forest.floods(48) == Floods { east: true }
  expect forest.floods(95) == Floods { east: true }
  expect forest.floods(96) == Floods {}
}
