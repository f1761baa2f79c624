// The fungus garden, with its accounts: what it has grown, paid out and lost.
import ./calendar { Hour, hours_per_day }
import ./plants { Plant }

pub const poison_days = 6
const poison_hours = poison_days * hours_per_day

// This many loads of waste can lie in the garden before mold starts.
pub const safe_waste = 12

// A leaf that has gone into the garden, and has yet to show whether it's bitter.
data Meal { plant: Plant, is_bitter: Bool, fed_at: Hour }

// The harm that one bitter leaf did.
pub data Blight { plant: Plant, fed_at: Hour, struck_at: Hour, loss: Int }

pub type Garden {
  pub readonly fungus: Int,
  pub readonly grown: Int,
  pub readonly wages: Int = 0,
  pub readonly lost_to_mold: Int = 0,
  pub readonly blights: List<Blight> = [],
  pub readonly found_wholesome: List<Plant> = [],
  meals: List<Meal> = [],
}
  claim @fungus >= 0
  // All that has grown is still there, or was paid for brood, or was lost to mold or blight.
  claim @grown == @fungus + @wages + @lost_to_mold + @blights.sum(blight => blight.loss)
  // A blight is a real loss, and comes days after its leaf did.
  claim every blight in @blights {
    blight.loss > 0 and blight.struck_at >= blight.fed_at + 6 * 24
  }

pub fn Garden.new(fungus: Size) -> Garden { Garden { fungus, grown: fungus } }

// All the harm that the garden has had, or will have, comes from these plants.
pub spec fn Garden.blames_only(self, plants: [Plant]) -> Bool {
  (every blight in @blights { plants.has(blight.plant) })
    and (every meal in @meals { not meal.is_bitter or plants.has(meal.plant) })
}

pub fn Garden.pay(edit self, cost: Int) {
  require 0 <= cost <= @fungus

  @fungus -= cost
  @wages += cost
}

// A bitter leaf grows fungus like any other, so nothing gives it away at first.
pub fn Garden.feed(edit self, plant: Plant, is_bitter: Bool, now: Hour) {
  @fungus += plant.worth
  @grown += plant.worth
  @meals.push(Meal { plant, is_bitter, fed_at: now })
}

// Once it's digested, a bitter leaf kills half as much again as it grew, or all that there is.
pub fn Garden.digest(edit self, now: Hour) {
  claim every plant: Plant { @harm_from(plant) >= old @harm_from(plant) }
  claim every plants: List<Plant> {
    if (old self).blames_only(plants) { @blames_only(plants) }
  }

  while @meals.first() is some(first) and first.fed_at + poison_hours <= now {
    Meal { plant, is_bitter, fed_at } = @meals.remove(0)
    if not is_bitter {
      if not @found_wholesome.has(plant) { @found_wholesome.push(plant) }
      continue
    }

    loss = min(plant.worth * 3 / 2, @fungus)
    if loss > 0 {
      @fungus -= loss
      @blights.push(Blight { plant, fed_at, struck_at: now, loss })
    }
  }
}

pub fn mold_per_day(waste: Size) -> Int { max(waste - safe_waste, 0) }

pub fn Garden.suffer_mold(edit self, waste: Size) {
  loss = min(mold_per_day(waste), @fungus)
  @fungus -= loss
  @lost_to_mold += loss
}

pub spec fn Garden.harm_from(self, plant: Plant) -> Int {
  @blights.filter(blight => blight.plant == plant).sum(blight => blight.loss)
}

pub fn Garden.lost_to(self, plant: Plant) -> Int {
  claim result == @harm_from(plant)

  @blights.sum(blight => if blight.plant == plant { blight.loss } else { 0 })
}

pub fn Garden.lost_to_blight(self) -> Int { @blights.sum(blight => blight.loss) }
