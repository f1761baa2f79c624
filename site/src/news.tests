fn with_lemon(standing: Standing) -> Situation {
  Situation {
    standings: Plant.all.map(plant => if plant == :lemon { standing } else { :untried }),
    floods: Floods {},
  }
}

fn texts_between(before: Situation, after: Situation) -> List<Text> {
  headlines(before, after).map(headline => headline.text)
}

test "a plant is in the news once for each thing that's learned of it" {
  expect texts_between(with_lemon(:untried), with_lemon(:on_trial)).is_empty()
  expect texts_between(with_lemon(:harmful), with_lemon(:harmful)).is_empty()
  expect headlines(with_lemon(:on_trial), with_lemon(:wholesome))
    == [Headline { text: "The lemon has proved wholesome.", is_good: true }]
  expect headlines(with_lemon(:harmful), with_lemon(:rejected)) == [
    Headline {
      text: "The foragers have rejected the lemon. The leaves already in the nest will still do harm.",
      is_good: false,
    },
  ]
}

test "a puddle is in the news when it comes, and not while it stays or when it dries" {
  dry = with_lemon(:untried)
  wet = Situation { ..dry, floods: Floods { west: true } }
  expect texts_between(dry, wet) == ["A puddle has made the west trail longer."]
  expect texts_between(wet, wet).is_empty() and texts_between(wet, dry).is_empty()
}
