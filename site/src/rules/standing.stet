// What the colony knows of each plant, and so what the plant's tag says and offers.
part of colony

import ./forest { bitter_plant_count, wholesome_plant_count }

// What a plant's own leaves have shown. Until its verdict, it's `sampling` if it has a sample, and
// `on_trial` if it has a trail.
pub type Standing = untried | sampling | on_trial | wholesome | harmful | rejected

pub fn Colony.standing_of(self, plant: Plant) -> Standing {
  claim if result is :harmful | :rejected {
    @forest.bitter.has(plant) and @garden.harm_from(plant) > 0
  }

  claim if result == :wholesome { plant.is_familiar() or not @forest.bitter.has(plant) }

  // A verdict is true in every forest that the digested leaves allow.
  claim every one: Plant {
    every other: Plant {
      if @garden.could_blame(one, other) {
        if plant == one or plant == other {
          result != :wholesome
        } else {
          result is not (:harmful | :rejected)
        }
      }
    }
  }

  claim (result == :untried) == (@line.trail(plant) == :unexplored and not @line.sampled.has(plant))

  // A sample has its verdict as soon as one of its leaves is digested.
  claim (result == :sampling)
    == (@line.is_sampling(plant)
      and not plant.is_familiar()
      and @garden.harm_from(plant) == 0
      and not @garden.found_wholesome.has(plant))

  // Harm is never kept from the player.
  claim (result == :rejected) == (@line.trail(plant) == :rejected)
  claim (result == :harmful) == (@line.trail(plant) != :rejected and @garden.harm_from(plant) > 0)

  match @line.trail(plant) {
    :unexplored if not @line.sampled.has(plant) => :untried
    :rejected => :rejected
    _ if @garden.lost_to(plant) > 0 => :harmful
    _ if plant.is_familiar() or @garden.found_wholesome.has(plant) => :wholesome
    :unexplored => :sampling
    :open => :on_trial
  }
}

pub type Taste = bitter | wholesome

// Two of the four strange plants are bitter, so two verdicts of one kind settle all that have none.
fn Colony.taste_of_the_rest(self) -> Taste? {
  claim every one: Plant {
    every other: Plant {
      every plant: Plant {
        if result == some(:bitter) and @garden.could_blame(one, other) {
          plant == one
            or plant == other
            or plant.is_familiar()
            or @garden.found_wholesome.has(plant)
        }
      }
    }
  }

  wholesome =
    Plant.all.count(plant => not plant.is_familiar() and @garden.found_wholesome.has(plant))
  harmful = Plant.all.count(plant => @garden.lost_to(plant) > 0)
  if wholesome >= wholesome_plant_count { return :bitter }
  if harmful >= bitter_plant_count { :wholesome } else { none }
}

// All that the player is told of a plant, and can do about it. If there's a `must_be`, the tag says
// that in place of the standing.
pub data Tag {
  standing: Standing,
  must_be: Taste?,
  can_sample: Bool,
  can_open: Bool,
  can_give_up: Bool,
}

pub fn Colony.tag_of(self, plant: Plant) -> Tag {
  claim result.standing == @standing_of(plant)

  // What a plant must be is true in every forest that the digested leaves allow.
  claim every one: Plant {
    every other: Plant {
      if @garden.could_blame(one, other) and result.must_be is some(taste) {
        (taste == :bitter) == (plant == one or plant == other)
      }
    }
  }

  // It never hides a verdict, a trial, or the count of a sample that isn't known to be bitter.
  claim if result.must_be is some(taste) {
    result.standing == :untried or (result.standing == :sampling and taste == :bitter)
  }

  // In any forest with two bitter plants, a trail is offered just while the plant has none, and the
  // player can't know that it's bitter.
  claim every one: Plant {
    every other: Plant {
      if @garden.could_blame(one, other) {
        result.can_open == (@line.trail(plant) == :unexplored and @garden.could_clear(plant))
      }
    }
  }

  standing = @standing_of(plant)
  must_be: Taste? = match standing {
    :untried => @taste_of_the_rest()
    :sampling if @taste_of_the_rest() == some(:bitter) => :bitter
    else => none
  }

  is_known_bitter = standing == :harmful or must_be == some(:bitter)
  Tag {
    standing,
    must_be,
    can_sample: standing == :untried and must_be is none and not @awaits_verdict(),
    can_open: @line.trail(plant) == :unexplored and not is_known_bitter,
    // Foragers reject a plant only after the garden has suffered from it, whatever it must be.
    can_give_up: standing == :harmful,
  }
}

// Whether any sample has yet to get its verdict.
pub fn Colony.awaits_verdict(self) -> Bool {
  Plant.all.any(plant => @standing_of(plant) == :sampling)
}

// A plant that has no trail yet, and is known to be wholesome, even if its tag doesn't say so.
pub fn Colony.is_safe_to_open(self, plant: Plant) -> Bool {
  claim if result {
    every other: Plant { not @garden.could_blame(plant, other) }
  }

  @line.trail(plant) == :unexplored and match @standing_of(plant) {
    :wholesome => true
    :untried | :sampling => @taste_of_the_rest() == some(:wholesome)
    else => false
  }
}

// Once four trails are open, any other plant must be a bitter one, or one of these is.
pub fn Colony.may_find_more_plants(self) -> Bool {
  Plant.all.count(plant => @line.trail(plant) == :open) < Plant.all.size - bitter_plant_count
}
