// The fungus garden, with its accounts: what it has grown, paid out and lost.
import ./calendar { Hour, hours_per_day }
import ./plants { Plant }

pub const poison_days = 6
const poison_hours = poison_days * hours_per_day

// This many loads of waste can lie in the garden before mold starts.
pub const safe_waste = 12

// A leaf that has gone into the garden, and has yet to show whether it's bitter.
data Meal { plant: Plant, is_bitter: Bool, fed_at: Hour }

// The whole harm of one bitter leaf, whether or not the garden could cover it at once.
pub data Blight { plant: Plant, fed_at: Hour, struck_at: Hour, loss: Int }

// `blight_to_come` is the harm that has struck, but has yet to find any fungus to eat.
pub type Garden {
  pub readonly fungus: Int,
  pub readonly grown: Int,
  pub readonly wages: Int = 0,
  pub readonly lost_to_mold: Int = 0,
  pub readonly blights: List<Blight> = [],
  pub readonly blight_to_come: Int = 0,
  pub readonly found_wholesome: List<Plant> = [],
  meals: List<Meal> = [],
  leaves_by_plant: [Size; 6] = [0; 6],
}
  claim @fungus >= 0
  // While there's blight to come, there's nothing to spend.
  claim @blight_to_come == 0 or @fungus == 0
  claim 0 <= @blight_to_come <= @blights.sum(blight => blight.loss)
  // All that has grown is still there, or was paid for brood, or was eaten by mold or blight.
  claim @grown
    == @fungus + @wages + @lost_to_mold + @blights.sum(blight => blight.loss) - @blight_to_come
  // A blight is a real loss, and comes days after its leaf did.
  claim every blight in @blights {
    blight.loss > 0 and blight.struck_at >= blight.fed_at + 6 * 24
  }
  // Nothing is learned of a plant, and no harm comes from it, unless a leaf of it has gone in.
  claim every meal in @meals { @leaves_by_plant[Int(meal.plant)] > 0 }
  claim every blight in @blights { @leaves_by_plant[Int(blight.plant)] > 0 }
  claim every plant in @found_wholesome { @leaves_by_plant[Int(plant)] > 0 }
  // The oldest meal comes first, so none that's due is stuck behind one that isn't.
  claim every later in 0..@meals.size {
    every earlier in 0..later { @meals[earlier].fed_at <= @meals[later].fed_at }
  }

pub fn Garden.new(fungus: Size) -> Garden { Garden { fungus, grown: fungus } }

// All the harm that the garden has had comes from these plants. Their leaves are the bitter ones,
// and none of them has passed for wholesome.
pub spec fn Garden.blames_just(self, plants: [Plant]) -> Bool {
  (every blight in @blights { plants.has(blight.plant) })
    and (every meal in @meals { meal.is_bitter == plants.has(meal.plant) })
    and (every plant in @found_wholesome { not plants.has(plant) })
}

// A plant's leaves that went in at this hour, and haven't been digested.
pub spec fn Garden.digesting(self, plant: Plant, hour: Int) -> Int {
  @meals.count(meal => meal.plant == plant and meal.fed_at == hour)
}

pub spec fn Garden.was_fed_within(self, first: Int, last: Int) -> Bool {
  every meal in @meals { first <= meal.fed_at <= last }
}

// The harm that a plant's leaves will do at this hour.
pub spec fn Garden.poison_due(self, plant: Plant, now: Int) -> Int {
  @meals.sum(meal => if meal.plant == plant and meal.is_bitter and meal.fed_at + 144 <= now {
    plant.worth * 3 / 2
  } else {
    0
  })
}

// Whether a plant will have proved wholesome by this hour.
pub spec fn Garden.is_cleared_by(self, plant: Plant, now: Int) -> Bool {
  @found_wholesome.has(plant) or any meal in @meals {
    meal.plant == plant and not meal.is_bitter and meal.fed_at + 144 <= now
  }
}

// Whether these two could be the bitter plants, going by the leaves digested so far.
pub spec fn Garden.could_blame(self, one: Plant, other: Plant) -> Bool {
  one != other and every plant: Plant {
    if plant == one or plant == other {
      not plant.is_familiar() and not @found_wholesome.has(plant)
    } else {
      @harm_from(plant) == 0
    }
  }
}

// Whether the leaves digested so far could be explained without this plant being bitter.
pub spec fn Garden.could_clear(self, plant: Plant) -> Bool {
  any one: Plant {
    any other: Plant { one != plant and other != plant and @could_blame(one, other) }
  }
}

// Nothing has happened to the garden since `before`, but that it may have paid some wages.
pub spec fn Garden.has_only_paid(self, before: Garden) -> Bool {
  @grown == before.grown
    and @lost_to_mold == before.lost_to_mold
    and @blights == before.blights
    and @blight_to_come == before.blight_to_come
    and @found_wholesome == before.found_wholesome
    and @meals == before.meals
    and @leaves_by_plant == before.leaves_by_plant
}

// How many of a plant's leaves have ever gone in.
pub fn Garden.leaves_from(self, plant: Plant) -> Size { @leaves_by_plant[Int(plant)] }

pub fn Garden.pay(edit self, cost: Int) {
  require 0 <= cost <= @fungus

  @fungus -= cost
  @wages += cost
}

// A bitter leaf grows fungus like any other, so nothing gives it away at first. Any blight to come
// eats the new fungus before it can be spent.
pub fn Garden.feed(edit self, plant: Plant, is_bitter: Bool, now: Hour) {
  proved require every meal in @meals { meal.fed_at <= now }

  eaten = min(plant.worth, @blight_to_come)
  @blight_to_come -= eaten
  @fungus += plant.worth - eaten
  @grown += plant.worth
  @leaves_by_plant[Int(plant)] += 1
  @meals.push(Meal { plant, is_bitter, fed_at: now })
}

// Once it's digested, a bitter leaf costs half as much again as it grew. What the garden can't
// cover is blight to come.
pub fn Garden.digest(edit self, now: Hour) {
  claim @meals == old @meals.filter(meal => now < meal.fed_at + 144)
  claim every plant: Plant {
    @harm_from(plant) == old @harm_from(plant) + old @poison_due(plant, now)
  }

  claim every plant: Plant {
    @found_wholesome.has(plant) == (old self).is_cleared_by(plant, now)
  }

  claim every plants: List<Plant> {
    if (old self).blames_just(plants) { @blames_just(plants) }
  }

  while @meals.first() is some(first) and first.fed_at + poison_hours <= now {
    invariant @meals.filter(meal => now < meal.fed_at + 144)
      == old @meals.filter(meal => now < meal.fed_at + 144)
    invariant every plant: Plant {
      @harm_from(plant) + @poison_due(plant, now)
        == old @harm_from(plant) + old @poison_due(plant, now)
    }

    invariant every plant: Plant {
      @is_cleared_by(plant, now) == (old self).is_cleared_by(plant, now)
    }

    Meal { plant, is_bitter, fed_at } = @meals.remove(0)
    if not is_bitter {
      if not @found_wholesome.has(plant) { @found_wholesome.push(plant) }
      continue
    }

    loss = plant.worth * 3 / 2
    eaten = min(loss, @fungus)
    @fungus -= eaten
    @blight_to_come += loss - eaten
    @blights.push(Blight { plant, fed_at, struck_at: now, loss })
  }
}

pub fn mold_per_day(waste: Size) -> Int { max(waste - safe_waste, 0) }

pub fn Garden.suffer_mold(edit self, waste: Size) {
  loss = min(mold_per_day(waste), @fungus)
  @fungus -= loss
  @lost_to_mold += loss
}

pub spec fn Garden.harm_from(self, plant: Plant) -> Int {
  @blights.filter(blight => blight.plant == plant).sum(blight => blight.loss)
}

pub fn Garden.lost_to(self, plant: Plant) -> Int {
  claim result == @harm_from(plant)

  @blights.sum(blight => if blight.plant == plant { blight.loss } else { 0 })
}

// What blight has really eaten, which leaves out any that's still to come.
pub fn Garden.lost_to_blight(self) -> Int {
  claim result >= 0 and @grown == @fungus + @wages + @lost_to_mold + result

  @blights.sum(blight => blight.loss) - @blight_to_come
}

// If no meal is overdue, the poison that's due is that of the leaves from exactly six days ago.
pub proof fn poison_is_six_days_old(garden: Garden, bitter: [Plant], now: Int) {
  require garden.blames_just(bitter) and garden.was_fed_within(now - 144, now - 1)
  claim every plant: Plant {
    leaves = if bitter.has(plant) { garden.digesting(plant, now - 144) } else { 0 }
    garden.poison_due(plant, now) == leaves * (plant.worth * 3 / 2)
  }
}
