// The parts of the picture that never change: the distant forest, the soil and the empty nest.
import browser
import math { pi }

import ../rules/plants { Plant, Side }
import ./brush { Pen, blade, curve, dot, fade, glow, oval, trace_cave }
import ./foliage
import ./geometry { Point, jitter, point, scatter }
import ./layout { Room, entrance, ground, height, width }

pub fn paint(pen: Pen) {
  paint_forest(pen)
  for plant in Plant.all { foliage.paint_branches(pen, plant) }
  paint_soil(pen)
  for plant in Plant.all {
    paint_root(pen, layout.foot_of(plant), pi / 2.0, 46.0, Int(plant) + 1)
  }

  paint_turf(pen)
  paint_nest(pen)
  for side in Side.all { paint_hollow(pen, side) }
}

fn paint_forest(pen: Pen) {
  pen.fill_style = fade(pen, 0.0, ground, ["#a9d3b0", "#4f9585", "#1d5250"])
  pen.fill_rect(0, 0, width, ground)
  glow(pen, point(640.0, -30.0), 380.0, "255 248 205", 0.85)
  paint_trees(pen, 1, 17, 7.0, "rgb(58 125 115 / 0.4)")
  paint_trees(pen, 2, 9, 14.0, "rgb(30 88 84 / 0.5)")
  for i in 0..5 { paint_sunbeam(pen, i) }
  for i in 0..150 {
    base = point(width * scatter(i, 20), ground + 4.0)
    size = 22.0 + 42.0 * scatter(i, 21)
    blade(pen, base, -pi / 2.0 + 0.8 * jitter(i, 22), size, size * 0.2, "rgb(18 62 60 / 0.6)")
  }

  for i in 0..260 {
    x = width * scatter(i, 23)
    depth = 6.0 + 44.0 * ((x - 620.0).abs() / 600.0).pow(2.0)
    base = point(x, depth * scatter(i, 24) - 22.0)
    color = if i % 2 == 0 { "rgb(24 78 70 / 0.85)" } else { "rgb(42 106 84 / 0.8)" }
    blade(pen, base, pi / 2.0 + 1.1 * jitter(i, 25), 34.0, 13.0, color)
  }
}

fn paint_trees(pen: Pen, layer: Int, count: Int, thickness: F64, color: Str) {
  for i in 0..count {
    x = (F64(i) + scatter(i, layer)) * width / F64(count)
    lean = 22.0 * jitter(i, layer + 2)
    trunk = [point(x, ground), point(x - lean * 0.4, 130.0), point(x + lean, -10.0)]
    curve(pen, trunk, thickness * (1.0 + scatter(i, layer + 4)), color)
  }
}

fn paint_sunbeam(pen: Pen, index: Int) {
  (top, bottom) = (540.0 + 46.0 * F64(index), 290.0 + 140.0 * F64(index))
  pen.fill_style = fade(pen, 0.0, ground, ["rgb(255 250 210 / 0.26)", "rgb(255 250 210 / 0.02)"])
  pen.begin_path()
  pen.move_to(top, 0)
  pen.line_to(top + 18.0, 0)
  pen.line_to(bottom + 50.0 + 40.0 * scatter(index, 26), ground)
  pen.line_to(bottom, ground)
  pen.fill()
}

fn paint_soil(pen: Pen) {
  pen.fill_style = fade(pen, ground, height, ["#3f2a1b", "#5b3823", "#5d3420", "#44251a"])
  pen.fill_rect(0, ground, width, height - ground)
  for layer in 0..7 {
    depth = 335.0 + 58.0 * F64(layer)
    band = List.filled_by(11, i => point(F64(i) * 125.0 - 25.0, depth + 20.0 * jitter(i, layer)))
    color = if layer % 2 == 0 { "rgb(30 14 8 / 0.14)" } else { "rgb(190 120 70 / 0.07)" }
    curve(pen, band, 20.0 + 14.0 * scatter(layer, 30), color)
  }

  for i in 0..1400 {
    color = if i % 3 == 0 { "rgb(225 175 120 / 0.13)" } else { "rgb(20 10 5 / 0.2)" }
    dot(pen, somewhere_underground(i, 31), 0.6 + 1.3 * scatter(i, 33), color)
  }

  for i in 0..46 {
    (at, size) = (somewhere_underground(i, 34), 3.0 + 8.0 * scatter(i, 36).pow(2.0))
    if Room.all.any(room => room.label().distance_to(at) < 90.0) { continue }
    oval(pen, at.moved(0.0, 1.5), size * 1.4, size, "#33200f", tilt: jitter(i, 37))
    oval(pen, at, size * 1.3, size * 0.9, "#6e5240", tilt: jitter(i, 37))
  }
}

fn somewhere_underground(index: Int, salt: Int) -> Point {
  point(width * scatter(index, salt), ground + 14.0 + (height - ground) * scatter(index, salt + 1))
}

// A root forks in two, and each half is shorter, until they're too fine to see.
fn paint_root(pen: Pen, from: Point, angle: F64, length: F64, branch: Int) {
  if length < 13.0 { return }
  to = from.moved(angle.cos() * length, angle.sin() * length)
  bend = from.toward(to, 0.5).moved(8.0 * jitter(branch, 38), 0.0)
  curve(pen, [from, bend, to], length / 12.0, "rgb(176 138 92 / 0.16)")
  paint_root(pen, to, angle - 0.25 - 0.6 * scatter(branch, 39), length * 0.72, branch * 2)
  paint_root(pen, to, angle + 0.25 + 0.6 * scatter(branch, 40), length * 0.66, branch * 2 + 1)
}

fn paint_turf(pen: Pen) {
  pen.fill_style = fade(pen, ground, ground + 16.0, ["#22170d", "rgb(34 23 13 / 0)"])
  pen.fill_rect(0, ground, width, 16)
  for i in 0..300 {
    color = if i % 4 == 0 { "#5d6b2b" } else { "#38501f" }
    oval(pen, point(width * scatter(i, 41), ground + 2.5), 7.0, 2.6, color)
  }

  pen.fill_style = fade(pen, entrance.y, ground + 10.0, ["#96603a", "#46301d"])
  pen.begin_path()
  pen.move_to(entrance.x - 58.0, ground + 6.0)
  pen.quadratic_curve_to(entrance.x, entrance.y - 24.0, entrance.x + 58.0, ground + 6.0)
  pen.fill()
}

// All the walls go on first, so that none is painted across a doorway.
fn paint_nest(pen: Pen) {
  tunnels = [
    layout.shaft,
    layout.store_to_garden,
    layout.garden_to_dump,
    layout.garden_to_nursery,
    layout.gallery_to_shaft,
  ]
  for (wall, color) in [(5.0, "#7d5232"), (0.0, "#1d110b")] {
    pen.save()
    pen.begin_path()
    pen.rect(0, entrance.y + wall * 0.8, width, height)
    pen.clip()
    for tunnel in tunnels {
      curve(pen, tunnel.map(turn => turn.moved(0.0, -4.0)), 27.0 + 2.0 * wall, color)
    }

    pen.restore()
    for room in Room.all {
      trace_cave(pen, room.center(), room.half_width + wall, room.half_height + wall)
      pen.fill_style = color
      pen.fill()
    }
  }

  for room in Room.all { light_room(pen, room) }
}

fn light_room(pen: Pen, room: Room) {
  pen.save()
  trace_cave(pen, room.center(), room.half_width, room.half_height)
  pen.clip()
  glow(pen, point(room.x, room.floor()), room.half_width * 1.05, "170 105 55", 0.34)
  oval(pen, point(room.x, room.floor() + 11.0), room.half_width, 12.0, "#3c2616")
  length = if room == :gallery { 290.0 } else { 198.0 }
  for shelf in layout.shelves(room) {
    curve(pen, [shelf.moved(-8.0, 3.0), shelf.moved(length, 3.0)], 5.0, "#452c19")
  }

  pen.restore()
}

fn paint_hollow(pen: Pen, side: Side) {
  root = layout.arch_of(side)[0].moved(0.0, 3.0)
  for i in 0..7 {
    angle = -pi / 2.0 + 0.55 * jitter(i, Int(side))
    blade(pen, root, angle, 28.0 + 46.0 * scatter(i, 42), 5.0, "#356b42")
  }

  pen.fill_style = "#2b2016"
  pen.begin_path()
  pen.ellipse(layout.hollow_of(side).x, ground, layout.hollow_half_width, 15, 0, 0, pi)
  pen.fill()
}
