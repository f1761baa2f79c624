// The changes that are worth interrupting the player for.
import ./rules/colony { Colony, Standing }
import ./rules/forest { Floods }
import ./rules/garden { poison_days }
import ./rules/plants { Plant, Side }

pub data Situation { standings: List<Standing>, floods: Floods }

pub fn situation_of(colony: Colony) -> Situation {
  Situation {
    standings: Plant.all.map(plant => colony.standing_of(plant)),
    floods: colony.forest.floods(colony.now),
  }
}

pub data Headline { text: Text, is_good: Bool }

pub fn headlines(before: Situation, after: Situation) -> List<Headline> {
  var found = List<Headline>()
  for i, plant in Plant.all {
    if before.standings[i] == after.standings[i] { continue }
    if about_plant(plant, after.standings[i]) is some(headline) { found.push(headline) }
  }

  for side in Side.all {
    if after.floods.covers(side) and not before.floods.covers(side) {
      found.push(Headline {
        text: "A puddle has made the {side.name} trail longer.",
        is_good: false,
      })
    }
  }

  found
}

fn about_plant(plant: Plant, standing: Standing) -> Headline? {
  text = match standing {
    :untried | :sampling | :on_trial => return none
    :wholesome => "The {plant.name} has proved wholesome."
    :harmful => "Blight! It comes from {plant.name} leaves that went in {poison_days} days ago."
    :rejected => "The foragers have rejected the {plant.name}. The leaves already in the nest will still do harm."
  }

  Headline { text, is_good: standing == :wholesome }
}
