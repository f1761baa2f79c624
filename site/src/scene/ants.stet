// The ants, seen from the side, with whatever they're carrying.
import browser
import math { pi, tau }

import ../colors { caste_color }
import ../rules/ant { Ant }
import ../rules/castes { Caste }
import ../rules/colony { Colony }
import ../rules/line { Chore, Line }
import ./brush { Pen, dot, oval }
import ./foliage { paint_piece }
import ./geometry { Point, point, progress }
import ./pose { Pose, load_spot, pose_of }
import ./layout

pub const waste_color = "#a08f78"
const outline = "#2a120a"

pub fn paint_workers(pen: Pen, colony: Colony, hour: F64, seconds: F64) {
  for index, ant in colony.ants {
    if ant.caste == :queen or ant.stage(colony.now) != :adult { continue }
    pose = pose_of(ant, index, hour)
    has_sample = is_on_a_sample(ant, colony.line)

    // An old ant fades over its last two days.
    dies_at = F64(ant.dies_at())
    pen.global_alpha = 1.0 - 0.85 * progress(hour, dies_at - 48.0, dies_at)
    paint_ant(
      pen,
      ant.caste,
      pose,
      (if pose.activity == :resting { seconds } else { hour }) + F64(index),
      has_sample: has_sample,
    )
    if pose.activity == :resting { paint_snore(pen, pose.at, seconds + F64(index)) }
    pen.global_alpha = 1
    paint_loose_leaf(pen, ant, index, pose, hour, has_sample)
  }
}

fn is_on_a_sample(ant: Ant, line: Line) -> Bool {
  task = ant.task else return false
  task.chore is :cut(plant) | :carry(plant) | :tend(plant) and line.is_sampling(plant)
}

// An idle ant has a "z" over it. It's drawn in strokes, since setting a font for each one is slow.
fn paint_snore(pen: Pen, ant: Point, beat: F64) {
  Point { x, y } = ant.moved(3.0, -22.0 - 2.0 * beat.sin())
  pen.stroke_style = "#fff"
  pen.line_width = 1.3
  pen.begin_path()
  for (dx, dy) in [(0.0, 0.0), (5.0, 0.0), (0.0, 5.0), (5.0, 5.0)] { pen.line_to(x + dx, y + dy) }
  pen.stroke()
}

// A leaf flutters down to the pile in the last hours of its cutting. Any other is out of sight
// while its ant goes to fetch it, unless it's a sample's, which the player is following.
fn paint_loose_leaf(pen: Pen, ant: Ant, index: Int, pose: Pose, hour: F64, is_sample: Bool) {
  task = ant.task else return
  fallen = progress(hour, F64(task.done_at) - 7.0, F64(task.done_at))
  if task.chore is :cut(plant) and fallen > 0.0 {
    swing = (fallen * 3.0 * pi).sin()
    at = pose.at.toward(layout.pile_of(plant).moved(0.0, -5.0), fallen).moved(10.0 * swing, 0.0)
    paint_piece(pen, at, plant, is_sample, swing, size: 6.5)
  } else if is_sample
      and pose.load is none
      and task.chore is :cut(plant) | :carry(plant) | :tend(plant) {
    paint_piece(pen, load_spot(task.chore, index).moved(0.0, -5.0), plant, true, 0.0, size: 6.5)
  }
}

// The ant is drawn facing right with its feet at the origin, and the pen is turned to suit.
// `beat` moves its legs and feelers.
pub fn paint_ant(
  pen: Pen,
  caste: Caste,
  pose: Pose,
  beat: F64,
  scale: F64 = 1.0,
  has_wings: Bool = false,
  has_sample: Bool = false,
) {
  (dx, dy) = (pose.ahead.x - pose.at.x, pose.ahead.y - pose.at.y)
  size = scale * (0.3 + F64(caste.head) * 0.036)
  pen.save()
  pen.translate(pose.at.x, pose.at.y)
  pen.rotate(dy.atan2(dx))
  pen.scale(size, if dx < 0.0 { -size } else { size })
  nod = if pose.activity == :chewing { (beat * 2.2).sin() * 1.1 } else { 0.0 }
  paint_limbs(pen, caste, if pose.activity == :walking { beat * 3.4 } else { 0.6 }, beat, nod)
  if pose.load is some(load) { paint_load(pen, load, has_sample, beat, nod) }
  paint_body(pen, caste, nod)
  if has_wings {
    paint_wings(pen, if pose.activity == :walking { beat * 9.0 } else { 0.0 })
  }

  pen.restore()
}

fn paint_limbs(pen: Pen, caste: Caste, stride: F64, beat: F64, nod: F64) {
  pen.stroke_style = caste_color(caste)
  pen.line_width = 1
  pen.begin_path()
  for leg in 0..6 {
    reach = F64(leg / 2 - 1) * 7.5
    swing = 2.8 * (stride + pi * F64(leg % 2 + leg / 2)).sin()
    pen.move_to(reach * 0.2, -6)
    pen.line_to(reach * 0.7 + swing * 0.5, -6.5)
    pen.line_to(reach + swing, 0)
  }

  for feeler in 0..2 {
    pen.move_to(8, -10.0 + nod)
    pen.line_to(10.0 + F64(feeler), -14.0 + nod)
    pen.line_to(15.5, -12.0 + 2.0 * (beat * 1.7 + 2.0 * F64(feeler)).sin())
  }

  pen.stroke()
}

fn paint_body(pen: Pen, caste: Caste, nod: F64) {
  head = if caste == :cutter { 4.5 } else { 3.5 }
  belly = if caste == :queen { 7.0 } else { 5.2 }
  pen.fill_style = caste_color(caste)
  pen.stroke_style = outline
  pen.line_width = 0.8
  for (x, y, long, short, tilt) in [
    (-3.0 - belly, -6.5, belly, belly * 0.7, -0.25),
    (0.3, -7.0, 4.2, 2.3, -0.2),
    (4.0 + head, -8.0 + nod, head, head * 0.82, 0.5),
  ] {
    pen.begin_path()
    pen.ellipse(x, y, long, short, tilt, 0, tau)
    pen.fill()
    pen.stroke()
  }

  dot(pen, point(5.0 + head, -8.8 + nod), 0.9, outline)
}

fn paint_load(pen: Pen, load: Chore, is_sample: Bool, beat: F64, nod: F64) {
  match load {
    :cut(plant) | :carry(plant) =>
      paint_piece(pen, point(6.0, -19.0), plant, is_sample, -0.3 + 0.12 * beat.sin(), size: 9.5)
    :tend(plant) => paint_piece(pen, point(13.0, -11.0 + nod), plant, is_sample, 0.9, size: 6.5)
    :haul => dot(pen, point(14.0, -8.0), 4.8, waste_color)
  }
}

fn paint_wings(pen: Pen, flap: F64) {
  for tilt in [0.2, 0.45] {
    angle = tilt + 0.9 * flap.sin().abs()
    middle = point(-11.0 * angle.cos(), -9.0 - 11.0 * angle.sin())
    oval(pen, middle, 12.0, 3.2, "rgb(235 245 255 / 0.5)", tilt: angle)
  }
}
