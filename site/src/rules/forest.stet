// What differs from one season to the next: which plants are bitter, and when it rains.
import random

import ./calendar { days, flight_day }
import ./plants { Plant, Side }

// These count only the strange plants.
pub const bitter_plant_count = 2

pub const wholesome_plant_count =
  Plant.all.count(plant => not plant.is_familiar()) - bitter_plant_count

pub type Seed = Int where 1 <= it <= 9999, "Choose a number from 1 to 9999."

// A puddle covers the trail on one side of the nest, from the start of `from_day` to the start of
// `until_day`.
pub data Puddle { side: Side, from_day: Int, until_day: Int }

pub data Forest { seed: Seed, bitter: List<Plant> = [], puddles: List<Puddle> = [] }

// Which trails are under water.
pub data Floods { west: Bool = false, east: Bool = false }

pub fn Floods.covers(self, side: Side) -> Bool {
  if side == :west { @west } else { @east }
}

pub fn Forest.grow(seed: Seed) -> Forest {
  var rng = random.new(seed)
  bitter = rng.sample(Plant.all.filter(plant => not plant.is_familiar()), bitter_plant_count)
  Forest { seed, bitter, puddles: plan_puddles(edit rng) }
}

// Storms flood each side in turn, and every third one floods both.
fn plan_puddles(edit rng: random.Rng) -> List<Puddle> {
  var puddles = List<Puddle>()
  var side = if rng.chance(0.5) { Side.west } else { Side.east }
  var from_day = 18 + rng.below(8), storms = 0
  while from_day < flight_day - 30 {
    storms += 1
    until_day = from_day + 12 + rng.below(6)
    puddles.push(Puddle { side, from_day, until_day })
    side = if side == :west { :east } else { :west }
    if storms % 3 == 0 { puddles.push(Puddle { side, from_day, until_day }) }
    from_day = until_day + 8 + rng.below(8)
  }

  puddles
}

pub fn Puddle.is_there(self, hour: Int) -> Bool { days(@from_day) <= hour < days(@until_day) }

// Whether `floods` has just the sides that a puddle lies on at this hour.
pub spec fn Forest.has_weather(self, floods: Floods, hour: Int) -> Bool {
  floods.west == @has_puddle(:west, hour) and floods.east == @has_puddle(:east, hour)
}

spec fn Forest.has_puddle(self, side: Side, hour: Int) -> Bool {
  any puddle in @puddles {
    puddle.side == side and 24 * puddle.from_day <= hour < 24 * puddle.until_day
  }
}

pub fn Forest.floods(self, hour: Int) -> Floods {
  claim @has_weather(result, hour)

  Floods {
    west: @puddles.any(puddle => puddle.side == :west and puddle.is_there(hour)),
    east: @puddles.any(puddle => puddle.side == :east and puddle.is_there(hour)),
  }
}
