// The last day, when the new queens climb out of the nest one by one, and swarm in the evening sun.
import browser

import ./ants { paint_ant }
import ./brush { Pen, glow }
import ./geometry { Point, along, point, progress, scatter }
import ./layout { entrance, gallery_to_shaft, perch }
import ./pose { Pose }

const seconds_apart = 0.35
const climb_seconds = 2.6

pub fn paint(pen: Pen, queens: Int, seconds: F64) {
  if queens == 0 { return }
  glow(pen, point(entrance.x, 40.0), 460.0, "255 170 90", 0.42 * progress(seconds, 0.0, 3.0))
  for queen in 0..queens {
    time = seconds - F64(queen) * seconds_apart
    at = position(queen, time)
    is_flying = time > climb_seconds
    pose = if time <= 0.0 {
      Pose.facing_right(at)
    } else {
      Pose { at, ahead: position(queen, time + 0.06), activity: :walking }
    }

    if is_flying { glow(pen, at.moved(0.0, -8.0), 34.0, "90 30 110", 0.35) }
    scale = 0.62 + 0.3 * progress(time, climb_seconds, climb_seconds + 2.0)
    paint_ant(
      pen,
      :queen,
      pose,
      if is_flying { time * 3.0 } else { time },
      scale: scale,
      has_wings: true,
    )
  }
}

// Once she's out, each queen drifts from the entrance onto a figure of eight of her own.
fn position(queen: Int, time: F64) -> Point {
  if time <= climb_seconds {
    return along([perch(queen)] + gallery_to_shaft + [entrance], time / climb_seconds)
  }

  aloft = time - climb_seconds
  turn = aloft * (0.45 + 0.35 * scatter(queen, 90)) + F64(queen) * 2.4
  orbit = point(
    entrance.x + (170.0 + 330.0 * scatter(queen, 91)) * turn.sin(),
    85.0 + 80.0 * scatter(queen, 92) + 42.0 * (2.0 * turn).sin(),
  )

  entrance.toward(orbit, 1.0 - (-aloft * 0.9).exp())
}
