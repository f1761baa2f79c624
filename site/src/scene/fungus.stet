// The garden: its spongy comb, the white crop that can be spent, and whatever ails it.
import browser
import math { pi }

import ../rules/colony { Colony }
import ../rules/garden { Garden, mold_per_day }
import ./ants { waste_color }
import ./brush { Pen, dot, glow, oval, write }
import ./geometry { Point, jitter, point, progress, scatter }
import ./layout { Room, place_in_heap, waste_heap }

const base = point(610.0, Room.garden.floor() - 2.0)
const blight_hours = 72.0

pub fn paint(pen: Pen, colony: Colony, hour: F64) {
  garden = colony.garden

  // The comb is built from all the leaf that has ever come in, so spending doesn't shrink it.
  size = 0.82 + 0.18 * progress(F64(garden.grown), 300.0, 3000.0)
  glow(pen, base.moved(0.0, -75.0), 125.0, "255 245 215", 0.25)
  paint_comb(pen, size)
  paint_crop(pen, size, garden.fungus)
  paint_mold(pen, size, mold_per_day(colony.line.waste))
  paint_blights(pen, size, garden, hour)
  paint_waste(pen, colony.line.waste)
  paint_dump(pen, garden.grown)
}

// A point on the comb, which is a dome. Any number of them are spread evenly over it.
fn on_comb(size: F64, index: Int, salt: Int) -> Point {
  angle = pi * ((F64(index) * 0.618 + scatter(0, salt)) % 1.0)
  reach = size * ((F64(index) * 0.755 + scatter(1, salt)) % 1.0).sqrt()
  base
    .moved(132.0 * reach * angle.cos(), -12.0 - 132.0 * reach * angle.sin())
    .moved(4.0 * jitter(index, salt), 4.0 * jitter(index, salt + 1))
}

fn paint_comb(pen: Pen, size: F64) {
  for i in 0..70 { dot(pen, on_comb(size, i, 70), 18.0, "#4c4535") }
  for i in 0..130 {
    at = on_comb(size, i, 70)

    // Fresh leaf goes on at the top, and the comb grays and then browns as it ages.
    rise = (base.y - at.y) / (144.0 * size)
    color = "hsl({(36.0 + 58.0 * rise * rise).to_fixed(0)} 19% {(33.0 + 11.0 * scatter(i, 71)).to_fixed(0)}%)"
    dot(pen, at, 9.0 + 5.0 * scatter(i, 72), color)
  }

  for i in 0..75 {
    oval(
      pen,
      on_comb(size, i, 73),
      3.0 + 3.0 * scatter(i, 74),
      3.6,
      "rgb(40 33 22 / 0.6)",
      tilt: jitter(i, 75),
    )
  }
}

// The tufts come more slowly as the savings grow, so that a fortune still fits.
fn paint_crop(pen: Pen, size: F64, fungus: Int) {
  for i in 0..F64(fungus).pow(0.72).ceil().to_int_clamped(0, 260) {
    at = on_comb(size, i, 76)
    dot(pen, at, 3.0, "#fffaf0")
    dot(pen, at.moved(3.2 * jitter(i, 77), -2.6), 2.1, "#fffaf0")
  }
}

fn paint_mold(pen: Pen, size: F64, loss_per_day: Int) {
  for i in 0..min(loss_per_day, 30) {
    at = on_comb(size, i, 78).toward(waste_heap, 0.5 - F64(i) / 60.0)
    glow(pen, at, 22.0, "40 190 170", 0.85)
  }
}

fn paint_blights(pen: Pen, size: F64, garden: Garden, hour: F64) {
  for i, blight in garden.blights {
    age = (hour - F64(blight.struck_at)) / blight_hours
    if age >= 1.0 { continue }
    at = on_comb(size * 0.9, i, 79)
    glow(pen, at, 16.0 + 22.0 * progress(age, 0.0, 0.15), "140 40 170", 1.0 - age)
    pen.global_alpha = 1.0 - progress(age, 0.15, 0.35)
    write(pen, "−{blight.loss}", at.moved(0.0, -12.0 - 110.0 * age), 17, "#f3c4ff")
    pen.global_alpha = 1
  }
}

fn paint_waste(pen: Pen, loads: Int) {
  for i in 0..min(loads, 120) {
    at = place_in_heap(waste_heap.moved(8.0, 8.0), i, 5.5)
    dot(pen, at, 4.8, "#3a2f22")
    dot(pen, at, 4.0, waste_color)
  }
}

// The dump keeps pace with the garden, since every leaf ends there.
fn paint_dump(pen: Pen, grown: Int) {
  for i in 0..min(12 + grown / 40, 170) {
    color = if i % 3 == 0 { "#7a6b58" } else { "#5f5142" }
    dot(pen, place_in_heap(point(1078.0, Room.dump.floor() + 3.0), i, 4.6), 4.6, color)
  }
}
