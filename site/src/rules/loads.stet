// The accounts of the leaves and the waste, from the plants to the dump. It's all for claims, and
// none of it runs.
import ./ant { Ant }
import ./colony { Colony }
import ./line { Chore, Line, ripening, rotting }
import ./plants { Plant }

// The loads that are waiting for a chore, or that an ant has taken for it.
pub spec fn loads_at(chore: Chore, ants: [Ant], line: Line) -> Int {
  line.waiting(chore) + ants.count(ant => ant.holds(chore))
}

// The loads that wait for a chore once the ants that finish or die at this hour have set theirs
// down.
pub spec fn pile_for(chore: Chore, ants: [Ant], line: Line, now: Int) -> Int {
  line.waiting(chore) + ants.count(ant => ant.sets_down(now) == chore)
}

// The loads that a chore has gained in an hour, beyond those that ants have brought it or kept.
spec fn gain(chore: Chore, after: Colony, before: Colony) -> Int {
  loads_at(chore, after.ants, after.line)
    - pile_for(chore, before.ants, before.line, after.now)
    - before.ants.count(ant => ant.holds(chore) and ant.is_still_busy(after.now))
}

// Leaves come only by ripening, and are lost only by wilting, at midnight. What wilts in the store
// becomes waste, and waste is lost only to the dump.
pub spec fn every_load_is_accounted_for(after: Colony, before: Colony) -> Bool {
  (ants, line, now) = (before.ants, before.line, after.now)
  is_midnight = now % 24 == 0
  stored = Plant.all.sum(plant => pile_for(:tend(plant), ants, line, now))
  spoiled = if is_midnight { stored / 12 } else { 0 }
  gain(:haul, after, before) == spoiled
    and Plant.all.sum(plant => gain(:tend(plant), after, before)) == -spoiled
    and every plant: Plant {
      ripened = ripening(plant, pile_for(:cut(plant), ants, line, now), now)
      rotted = rotting(line.trail(plant), pile_for(:carry(plant), ants, line, now))
      gain(:cut(plant), after, before) == ripened
        and gain(:carry(plant), after, before) == (if is_midnight { -rotted } else { 0 })
        and gain(:tend(plant), after, before) <= 0
    }
}

// The store is counted plant by plant here, but wilts as one pile. `piled` is the store before it
// wilts, and `settled` is the store afterward.
pub proof fn the_store_adds_up(after: Colony, before: Colony, piled: [Plant], settled: [Plant]) {
  require every plant: Plant {
    pile_for(:tend(plant), before.ants, before.line, after.now) == leaves_of(plant, piled)
      and gain(:tend(plant), after, before) == leaves_of(plant, settled) - leaves_of(plant, piled)
  }

  claim Plant.all.sum(plant => pile_for(:tend(plant), before.ants, before.line, after.now))
    == piled.size
  claim Plant.all.sum(plant => gain(:tend(plant), after, before)) == settled.size - piled.size

  every_leaf_has_a_plant(piled)
  every_leaf_has_a_plant(settled)
}

spec fn leaves_of(plant: Plant, leaves: [Plant]) -> Int { leaves.count(leaf => leaf == plant) }

proof fn every_leaf_has_a_plant(leaves: [Plant]) {
  claim leaves.size == Plant.all.sum(plant => leaves_of(plant, leaves))

  if leaves.size > 0 { every_leaf_has_a_plant(leaves[1..]) }
}
