// Where everything is in the cutaway, and the ways between.
import math { pi }

import ../rules/forest { Floods }
import ../rules/plants { Plant, Side }
import ../rules/trails { Place }
import ./geometry { Point, jitter, point, scatter }

pub const width = 1200.0
pub const height = 720.0
pub const ground = 270.0

pub const entrance = point(600.0, 252.0)

pub table Room | title: Str        | x: F64 | y: F64 | half_width: F64 | half_height: F64 {
  store        | "Leaf store"      | 415.0  | 392.0  | 125.0           | 46.0
  gallery      | "Queens' gallery" | 955.0  | 418.0  | 190.0           | 64.0
  garden       | "Fungus garden"   | 630.0  | 572.0  | 190.0           | 102.0
  nursery      | "Nursery"         | 198.0  | 592.0  | 170.0           | 78.0
  dump         | "Dump"            | 1045.0 | 630.0  | 118.0           | 50.0
}

pub fn Room.center(self) -> Point { point(@x, @y) }

pub fn Room.label(self) -> Point { point(@x, @y + @half_height * 0.92 + 20.0) }

pub fn Room.floor(self) -> F64 { @y + @half_height * 0.78 }

pub const store_heap = point(375.0, Room.store.floor() + 2.0)

// Waste lies here, beside the fungus, until it is hauled away.
pub const waste_heap = point(762.0, Room.garden.floor() - 8.0)

pub const shaft: List<Point> = [
  entrance,
  point(602.0, 290.0),
  point(594.0, 330.0),
  point(568.0, 372.0),
  point(522.0, 402.0),
]

pub const store_to_garden: List<Point> = [
  point(505.0, 420.0), point(512.0, 452.0), point(532.0, 484.0), point(556.0, 510.0),
]

pub const garden_to_dump: List<Point> = [
  point(800.0, 622.0), point(850.0, 612.0), point(895.0, 622.0), point(940.0, 646.0),
]

pub const garden_to_nursery: List<Point> = [
  point(462.0, 610.0), point(420.0, 600.0), point(385.0, 606.0), point(350.0, 618.0),
]

pub const gallery_to_shaft: List<Point> = [
  point(790.0, 425.0), point(735.0, 398.0), point(680.0, 350.0), point(640.0, 328.0),
  point(597.0, 318.0),
]

pub fn foot_of(plant: Plant) -> Point { point(entrance.x + F64(plant.paces), ground) }

// The farther plants are the taller ones.
pub fn crown_of(plant: Plant) -> Point {
  foot_of(plant).moved(0.0, -42.0 - F64(plant.paces.abs()) * 0.26)
}

// The leaves spiral out from the middle of the crown.
pub fn leaf_of(plant: Plant, index: Int) -> Point {
  angle = F64(index) * 2.4 + F64(plant.paces)
  reach = 14.5 * (F64(index) + 1.0).sqrt()
  crown_of(plant).moved(angle.cos() * reach, angle.sin() * reach * 0.85)
}

// Cut leaves pile up on the side of the plant that faces the nest.
pub fn pile_of(plant: Plant) -> Point { foot_of(plant).moved(-38.0 * outward(plant.side()), 0.0) }

pub fn outward(side: Side) -> F64 {
  if side == :west { -1.0 } else { 1.0 }
}

pub const hollow_half_width = 44.0

pub fn hollow_of(side: Side) -> Point { point(entrance.x + 100.0 * outward(side), ground) }

// The blade of grass over a hollow, from the end that's nearer the nest.
pub fn arch_of(side: Side) -> List<Point> {
  List.filled_by(15, i => {
    angle = pi * F64(i) / 14.0
    (across, up) = (-50.0 * angle.cos(), 104.0 * angle.sin())
    lean = up * (if side == :west { 0.26 } else { 0.16 })
    hollow_of(side).moved((across + lean) * outward(side), -up)
  })
}

// Each ant has a spot of its own in each place, so that a crowd spreads out.
pub fn spot(place: Place, ant: Int) -> Point {
  match place {
    :plant(plant) => leaf_of(plant, ant % plant.most_ripe)
    :store => point(455.0 + 50.0 * jitter(ant, 1), Room.store.floor() - 14.0 * scatter(ant, 2))
    :garden => point(610.0 + 92.0 * jitter(ant, 3), Room.garden.floor() - 84.0 * scatter(ant, 4))
    :dump => point(990.0 + 36.0 * jitter(ant, 5), Room.dump.floor() - 12.0 * scatter(ant, 6))
    :nursery => cradle(ant)
  }
}

// Ants that are ordered one after another get cradles that are far apart, and all different.
fn cradle(ant: Int) -> Point {
  slot = ant * 43 % 72
  shelf = shelves(:nursery)[slot / 18]
  shelf.moved(4.0 + F64(slot % 18) * 11.0 + 2.0 * jitter(slot, 7), 0.0)
}

// The left end of each ledge that brood is laid on, from the floor up.
pub fn shelves(room: Room) -> List<Point> {
  match room {
    :nursery =>
      List.filled_by(4, row => point(136.0 - 5.0 * F64(row), room.floor() - 25.0 * F64(row)))
    :gallery =>
      List.filled_by(3, row => point(812.0 + 5.0 * F64(row), room.floor() - 32.0 * F64(row)))
    else => []
  }
}

// Where the new queens wait. Any more than the shelves hold have to squeeze in between.
pub fn perch(queen: Int) -> Point {
  shelves(:gallery)[queen / 8 % 3].moved(4.0 + F64(queen % 8) * 39.0 + F64(queen / 24) * 18.0, 0.0)
}

// The turns on the way from one place to another, without the spots at its two ends.
pub fn way_between(from: Place, to: Place, floods: Floods) -> List<Point> {
  if (from, to) is (:plant(a), :plant(b)) and a != b {
    if a.side() == b.side() { return [foot_of(a), foot_of(b)] }
    return trail_to(a, floods).reversed() + [entrance] + trail_to(b, floods)
  }

  // Both ways start at the entrance, and what they have in common needn't be walked.
  (back, onward) = (way_from_entrance(from, floods), way_from_entrance(to, floods))
  var shared = 0
  while shared < min(back.size, onward.size) and back[shared] == onward[shared] { shared += 1 }
  back[shared..].reversed() + onward[shared..]
}

fn way_from_entrance(place: Place, floods: Floods) -> List<Point> {
  match place {
    :plant(plant) => trail_to(plant, floods)
    :store => shaft
    :garden => shaft + store_to_garden
    :dump => shaft + store_to_garden + garden_to_dump
    :nursery => shaft + store_to_garden + garden_to_nursery
  }
}

fn trail_to(plant: Plant, floods: Floods) -> List<Point> {
  arch = arch_of(plant.side())
  crossing = if floods.covers(plant.side()) { arch } else { [arch[0], arch[arch.size - 1]] }
  crossing + [foot_of(plant)]
}

// A heap grows as a pyramid, one slanting layer at a time, on alternate sides.
pub fn place_in_heap(foot: Point, index: Int, size: F64) -> Point {
  var layer = 0, step = index
  while step > layer {
    step -= layer + 1
    layer += 1
  }

  side = if layer % 2 == 0 { -1.0 } else { 1.0 }
  across = side * F64(layer - step) * 0.8 + 0.3 * jitter(index, 12)
  foot.moved(across * size, -(F64(step) * 0.85 + 0.7) * size)
}
