// The mother queen, her brood in the nursery, and the new queens in their gallery.
import browser

import ../colors { caste_color }
import ../rules/ant { Ant }
import ../rules/calendar { flight_hour }
import ../rules/colony { Colony, queens_needed }
import ./ants { paint_ant }
import ./brush { Pen, dot, oval }
import ./geometry { Point, jitter, point, progress }
import ./layout { Room, perch, spot }
import ./pose { Pose }

pub fn paint_nursery(pen: Pen, colony: Colony, hour: F64, seconds: F64) {
  throne = point(84.0, Room.nursery.floor() - 3.0)
  paint_ant(pen, :queen, Pose.facing_right(throne), seconds, scale: 1.35)
  for index, ant in colony.ants {
    if ant.caste != :queen and ant.stage(colony.now) == :brood {
      paint_brood(pen, ant, spot(:nursery, index).moved(0.0, -5.0), 0.6 * jitter(index, 80), hour)
    }
  }
}

// There's a bed for each queen that the flight needs, which shows how many are still to come.
pub fn paint_gallery(pen: Pen, colony: Colony, hour: F64, seconds: F64) {
  for i in 0..queens_needed { oval(pen, perch(i).moved(0.0, 2.0), 17.0, 3.5, "#6b4a6e") }
  if colony.now == flight_hour { return }
  for i, queen in colony.ants.filter(ant => ant.caste == :queen) {
    if queen.stage(colony.now) == :brood {
      paint_brood(pen, queen, perch(i).moved(0.0, -7.0), 0.1 * jitter(i, 81), hour)
    } else {
      paint_ant(
        pen,
        :queen,
        Pose.facing_right(perch(i)),
        seconds + F64(i),
        scale: 0.62,
        has_wings: true,
      )
    }
  }
}

// An egg swells into a larva, and then a pupa, which takes on its caste's color.
fn paint_brood(pen: Pen, ant: Ant, at: Point, tilt: F64, hour: F64) {
  ripeness = progress(hour, F64(ant.ordered_at), F64(ant.hatches_at()))
  length = (2.6 + F64(ant.caste.head) * 0.27) * (0.55 + 0.45 * ripeness)
  oval(pen, at, length + 1.2, length * 0.58 + 1.2, caste_color(ant.caste), tilt: tilt)
  pen.global_alpha = 1.0 - 0.85 * progress(ripeness, 0.5, 1.0)
  oval(pen, at, length, length * 0.58, "#fff6e3", tilt: tilt)
  pen.global_alpha = 1
  if ripeness > 0.6 {
    dot(pen, at.moved(length * 0.55 * tilt.cos(), length * 0.55 * tilt.sin()), 1.0, "#2a120a")
  }
}
