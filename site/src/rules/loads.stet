// The accounts of the leaves and the waste, from the plants to the dump. It's all for claims, and
// none of it runs.
import ./ant { Ant }
import ./colony { Colony }
import ./garden { Garden }
import ./line { Chore, Line, ripening, rotting }
import ./plants { Plant }
import ./terms { take_from_the_samples }

// The loads that are waiting for a chore, or that an ant has taken for it.
pub spec fn loads_at(chore: Chore, ants: [Ant], line: Line) -> Int {
  line.waiting(chore) + ants.count(ant => ant.holds(chore))
}

// A plant's leaves that have gone into the garden or are on their way, from when a cutter sets out.
spec fn fetched(plant: Plant, ants: [Ant], line: Line, garden: Garden) -> Int {
  ants.count(ant => ant.holds(:cut(plant)))
    + loads_at(:carry(plant), ants, line)
    + loads_at(:tend(plant), ants, line)
    + garden.leaves_from(plant)
}

pub spec fn only_samples_are_fetched(ants: [Ant], line: Line, garden: Garden) -> Bool {
  every plant: Plant {
    due = if line.sampled.has(plant) { 3 - line.patch(plant).wanted } else { 0 }
    if line.trail(plant) == :unexplored { fetched(plant, ants, line, garden) == due }
  }
}

// A plant that its sample gets rejected stays within the three leaves too.
pub spec fn fetches_no_more_once_rejected(
  ants: [Ant],
  line: Line,
  garden: Garden,
  before: Colony,
) -> Bool {
  every plant: Plant {
    leaves = fetched(plant, ants, line, garden)
    match before.line.trail(plant) {
      :unexplored => leaves <= 3
      :rejected => leaves <= fetched(plant, before.ants, before.line, before.garden)
      :open => true
    }
  }
}

spec fn fetched_or_wanted(plant: Plant, ants: [Ant], line: Line, garden: Garden) -> Int {
  fetched(plant, ants, line, garden)
    + (if line.is_sampling(plant) { line.patch(plant).wanted } else { 0 })
}

// Only a plant with an open trail has gained a leaf that's fetched or wanted, and no sample has
// lost one.
pub spec fn keeps_samples(
  ants: [Ant],
  line: Line,
  garden: Garden,
  ants_before: [Ant],
  line_before: Line,
  garden_before: Garden,
) -> Bool {
  every plant: Plant {
    lost = fetched_or_wanted(plant, ants_before, line_before, garden_before)
      - fetched_or_wanted(plant, ants, line, garden)
    if line.is_sampling(plant) { lost == 0 } else { lost >= 0 or line.trail(plant) == :open }
  }
}

// The loads that wait for a chore once the ants that finish or die at this hour have set theirs
// down.
pub spec fn pile_for(chore: Chore, ants: [Ant], line: Line, now: Int) -> Int {
  line.waiting(chore) + ants.count(ant => ant.sets_down(now) == chore)
}

// The loads that a chore has gained in an hour, beyond those that ants have brought it or kept.
spec fn gain(chore: Chore, after: Colony, before: Colony) -> Int {
  loads_at(chore, after.ants, after.line)
    - pile_for(chore, before.ants, before.line, after.now)
    - before.ants.count(ant => ant.holds(chore) and ant.is_still_busy(after.now))
}

// Leaves come only by ripening, and are lost only by wilting, at midnight. What wilts in the store
// becomes waste, and waste is lost only to the dump.
pub spec fn every_load_is_accounted_for(after: Colony, before: Colony) -> Bool {
  (ants, line, now) = (before.ants, before.line, after.now)
  is_midnight = now % 24 == 0
  stored = Plant.all.sum(plant => pile_for(:tend(plant), ants, line, now))
  spoiled = if is_midnight { stored / 12 } else { 0 }
  gain(:haul, after, before) == spoiled
    and Plant.all.sum(plant => gain(:tend(plant), after, before)) == -spoiled
    and every plant: Plant {
      ripened = ripening(plant, pile_for(:cut(plant), ants, line, now), now)
      rotted = rotting(line.trail(plant), pile_for(:carry(plant), ants, line, now))
      gain(:cut(plant), after, before) == ripened
        and gain(:carry(plant), after, before) == (if is_midnight { -rotted } else { 0 })
        and gain(:tend(plant), after, before) <= 0
    }
}

// The store is counted plant by plant here, but wilts as one pile. `piled` is the store before it
// wilts, and `settled` is the store afterward.
pub proof fn the_store_adds_up(after: Colony, before: Colony, piled: [Plant], settled: [Plant]) {
  require every plant: Plant {
    pile_for(:tend(plant), before.ants, before.line, after.now) == leaves_of(plant, piled)
      and gain(:tend(plant), after, before) == leaves_of(plant, settled) - leaves_of(plant, piled)
  }

  claim Plant.all.sum(plant => pile_for(:tend(plant), before.ants, before.line, after.now))
    == piled.size
  claim Plant.all.sum(plant => gain(:tend(plant), after, before)) == settled.size - piled.size

  every_leaf_has_a_plant(piled)
  every_leaf_has_a_plant(settled)
}

spec fn leaves_of(plant: Plant, leaves: [Plant]) -> Int { leaves.count(leaf => leaf == plant) }

proof fn every_leaf_has_a_plant(leaves: [Plant]) {
  claim leaves.size == Plant.all.sum(plant => leaves_of(plant, leaves))

  if leaves.size > 0 { every_leaf_has_a_plant(leaves[1..]) }
}

// This follows the samples through an hour. `rested`, `piled` and `fed` are the colony once its
// ants have set their loads down, and `settled` is the line just before they choose again.
pub proof fn the_samples_add_up(
  ants: [Ant],
  line: Line,
  garden: Garden,
  before: Colony,
  rested: [Ant],
  piled: Line,
  fed: Garden,
  settled: Line,
) {
  require keeps_samples(rested, piled, fed, before.ants, before.line, before.garden)
  require line.sampled == settled.sampled
    and settled.sampled == piled.sampled
    and piled.sampled == before.line.sampled
  require every plant: Plant {
    piled.trail(plant) == before.line.trail(plant)
      and (settled.trail(plant) == piled.trail(plant) or settled.trail(plant) == :rejected)
      and line.trail(plant) == settled.trail(plant)
      and garden.leaves_from(plant) == fed.leaves_from(plant)
  }

  require every plant: Plant {
    settled.lying(plant) <= piled.lying(plant)
      and if piled.is_sampling(plant) {
        settled.patch(plant).wanted + settled.lying(plant)
          == piled.patch(plant).wanted + piled.lying(plant)
      }
  }

  require take_from_the_samples(ants, rested, line, settled)
  require every chore: Chore {
    loads_at(chore, ants, line) == loads_at(chore, rested, settled)
  }

  claim only_samples_are_fetched(ants, line, garden)
  claim fetches_no_more_once_rejected(ants, line, garden, before)
}
