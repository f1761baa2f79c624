// The plants, with a bright leaf for each one that's ripe, and the cut leaves beneath them.
import browser
import math { pi, tau }

import ../rules/line { Line, Trail }
import ../rules/plants { Plant, Side }
import ./brush { Pen, blade, curve, dot }
import ./geometry { Point, jitter, scatter }
import ./layout { crown_of, foot_of, leaf_of, pile_of }

// A leaf with several lobes is shaped like a hand.
data Look { leaf: Literal, fruit: Literal, lobes: Int, breadth: F64 }

table look_of(plant: Plant) -> Look {
  :cecropia => Look { leaf: "#a6e0a4", fruit: "#e8dfb5", lobes: 7, breadth: 6.5 }
  :guava    => Look { leaf: "#9bdb5f", fruit: "#ffb3a0", lobes: 1, breadth: 12.0 }
  :hibiscus => Look { leaf: "#7fdb6a", fruit: "#ff4f6d", lobes: 1, breadth: 17.0 }
  :cassava  => Look { leaf: "#8fe37d", fruit: "#d9777f", lobes: 5, breadth: 4.5 }
  :lemon    => Look { leaf: "#b4e352", fruit: "#ffe94a", lobes: 1, breadth: 11.0 }
  :fig      => Look { leaf: "#6fd477", fruit: "#a05cb8", lobes: 3, breadth: 12.0 }
}

pub fn paint(pen: Pen, line: Line, seconds: F64) {
  for side in Side.all { paint_arch(pen, layout.arch_of(side)) }
  for plant in Plant.all {
    paint_leaves(pen, plant, line.patch(plant).ripe, line.trail(plant), seconds)
    paint_heap(pen, pile_of(plant), List.filled(line.patch(plant).cut, plant), line)
    if line.is_sampling(plant) { mark_wanted_leaves(pen, plant, line) }
  }
}

// The blade of grass tapers from its root to its tip.
fn paint_arch(pen: Pen, arch: [Point]) {
  for i in 1..arch.size {
    curve(pen, arch[i - 1..i + 1], 5.5 - 0.28 * F64(i), "#529447")
  }
}

// The branches and the dark leaves behind them never change, so they're part of the backdrop.
pub fn paint_branches(pen: Pen, plant: Plant) {
  (foot, crown) = (foot_of(plant), crown_of(plant))
  for i in 0..plant.most_ripe * 3 {
    at = leaf_of(plant, i / 3).moved(9.0 * jitter(i, 50), 9.0 * jitter(i, 51))
    color = if i % 2 == 0 { "#1f5c3c" } else { "#2a7044" }
    blade(pen, at, heading(crown, at) + jitter(i, 52), 27.0, 13.0, color)
  }

  curve(pen, [foot, foot.toward(crown, 0.5).moved(4.0, 0.0), crown], 6.0, "#4a3a22")
  for i in 0..plant.most_ripe {
    tip = leaf_of(plant, i)
    curve(pen, [crown.moved(0.0, 34.0), crown.toward(tip, 0.4), tip], 1.8, "#4a3a22")
  }
}

fn paint_leaves(pen: Pen, plant: Plant, ripe: Int, trail: Trail, seconds: F64) {
  look = look_of(plant)
  color = match trail {
    :open => look.leaf
    :unexplored => "#4a9468"
    :rejected => "#9a7aa8"
  }

  for i in 0..ripe {
    base = leaf_of(plant, i)
    angle = heading(crown_of(plant), base) + 0.07 * (seconds * 1.3 + F64(i)).sin()
    for lobe in 0..look.lobes {
      spread = (F64(lobe) - F64(look.lobes - 1) / 2.0) * 0.62
      length = if look.lobes == 1 { 26.0 } else { 20.0 - 2.5 * spread.abs() }
      blade(pen, base, angle + spread, length, look.breadth, color)
    }
  }

  for i in 0..4 {
    dot(pen, leaf_of(plant, i * 2).moved(-6.0, 8.0), 3.8, look.fruit)
  }
}

// The outermost leaves are the next to be cut.
fn mark_wanted_leaves(pen: Pen, plant: Plant, line: Line) {
  ripe = line.patch(plant).ripe
  for i in ripe - line.to_cut(plant)..ripe {
    paint_piece(pen, leaf_of(plant, i), plant, true, F64(i))
  }
}

fn heading(from: Point, to: Point) -> F64 { (to.y - from.y).atan2(to.x - from.x) }

// A piece of leaf, with the round edge that a cutter leaves. A sample's is gold, in a white ring.
pub fn paint_piece(
  pen: Pen,
  at: Point,
  plant: Plant,
  is_sample: Bool,
  angle: F64,
  size: F64 = 8.0,
) {
  if is_sample {
    pen.stroke_style = "#fff"
    pen.line_width = 2
    pen.begin_path()
    pen.arc(at.x, at.y, size + 4.0, 0, tau)
    pen.stroke()
  }

  pen.fill_style = if is_sample { "#ffc400" } else { look_of(plant).leaf }
  pen.stroke_style = "#256b34"
  pen.line_width = 0.9
  pen.begin_path()
  pen.arc(at.x, at.y, size, angle + 0.7 * pi, angle + 2.05 * pi)
  pen.line_to(at.x - angle.sin() * size * 0.8, at.y + angle.cos() * size * 0.8)
  pen.close_path()
  pen.fill()
  pen.stroke()
}

// A sample's leaves are painted last, so that the others don't bury them.
pub fn paint_heap(pen: Pen, foot: Point, leaves: [Plant], line: Line, size: F64 = 6.0) {
  for is_sample in [false, true] {
    for i, plant in leaves {
      if line.is_sampling(plant) != is_sample { continue }
      at = layout.place_in_heap(foot, i, size)
      paint_piece(pen, at, plant, is_sample, 6.0 * scatter(i, 53), size: size)
    }
  }
}
