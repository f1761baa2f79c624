// The places where an ant can be, and how far apart they are.
import ./forest { Floods }
import ./plants { Plant, Side }

pub const paces_per_hour = 15

// Ants get past a puddle by climbing along a blade of grass that arches over it.
pub const detour_paces = 180

// The tunnel runs from the entrance through the leaf store and the garden, where it forks.
pub type Place = plant(Plant) | store | garden | dump | nursery

pub fn paces_between(from: Place, to: Place, floods: Floods) -> Int {
  claim result >= 0

  dry_paces(from, to) + detour_paces * puddles_between(from, to, floods)
}

// The puddles lie just outside the entrance, so a walk between plants on one side stays dry.
fn puddles_between(from: Place, to: Place, floods: Floods) -> Int {
  if (from, to) is (:plant(a), :plant(b)) and a.side() == b.side() { return 0 }
  puddles_to_entrance(from, floods) + puddles_to_entrance(to, floods)
}

fn puddles_to_entrance(place: Place, floods: Floods) -> Int {
  if place is :plant(plant) and floods.covers(plant.side()) { 1 } else { 0 }
}

fn dry_paces(from: Place, to: Place) -> Int {
  match (from, to) {
    (:plant(a), :plant(b)) => (a.paces - b.paces).abs()
    (:plant(_), _) | (_, :plant(_)) => paces_from_entrance(from) + paces_from_entrance(to)
    (:dump, :nursery) | (:nursery, :dump) =>
      paces_from_entrance(from) + paces_from_entrance(to) - 2 * paces_from_entrance(:garden)
    else => (paces_from_entrance(from) - paces_from_entrance(to)).abs()
  }
}

fn paces_from_entrance(place: Place) -> Int {
  match place {
    :plant(plant) => plant.paces.abs()
    :store => 140
    :garden => 350
    :dump => 620
    :nursery => 600
  }
}

// A walk passes a side's puddle if just one of its ends is a plant on that side.
pub spec fn passes(side: Side, from: Place, to: Place) -> Bool {
  (from is :plant(a) and a.side() == side) != (to is :plant(b) and b.side() == side)
}

// A puddle makes the way to every plant beyond it longer, and shortens no walk at all.
pub proof fn puddles_lengthen_trails(plant: Plant, from: Place, to: Place, floods: Floods) {
  claim floods.covers(plant.side())
    == (paces_between(:store, :plant(plant), floods)
      > paces_between(:store, :plant(plant), Floods {}))
  claim paces_between(from, to, floods) >= paces_between(from, to, Floods {})
  claim paces_between(from, to, floods) == paces_between(to, from, floods)
  claim paces_between(from, to, floods)
    == paces_between(from, to, Floods {})
      + 180 * Int(floods.west and passes(:west, from, to))
      + 180 * Int(floods.east and passes(:east, from, to))
}
