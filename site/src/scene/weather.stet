// Storms, and the puddles that they leave.
import browser
import math { pi }

import ../rules/calendar { days }
import ../rules/forest { Forest, Puddle }
import ./brush { Pen, fade }
import ./geometry { progress, scatter }
import ./layout { ground, hollow_half_width, hollow_of, width }

// How hard it's raining, from 0 to 1. A storm starts a day before its puddle covers the trail.
fn rainfall(forest: Forest, hour: F64) -> F64 {
  strengths = forest.puddles.map(puddle => {
    since = hour - F64(days(puddle.from_day))
    progress(since, -24.0, -8.0) - progress(since, 40.0, 64.0)
  })

  strengths.max() else 0.0
}

fn fullness(puddle: Puddle, hour: F64) -> F64 {
  (from, until) = (F64(days(puddle.from_day)), F64(days(puddle.until_day)))
  progress(hour, from - 8.0, from + 12.0) - progress(hour, until - 12.0, until + 8.0)
}

pub fn paint_clouds(pen: Pen, forest: Forest, hour: F64) {
  pen.global_alpha = rainfall(forest, hour)
  pen.fill_style = fade(pen, 0.0, ground, ["rgb(34 50 72 / 0.8)", "rgb(20 38 58 / 0.3)"])
  pen.fill_rect(0, 0, width, ground)
  pen.global_alpha = 1
}

pub fn paint_puddles(pen: Pen, forest: Forest, hour: F64, seconds: F64) {
  for puddle in forest.puddles {
    full = fullness(puddle, hour)
    if full <= 0.0 { continue }
    (middle, reach) = (hollow_of(puddle.side), hollow_half_width * full.sqrt())
    surface = ground + 15.0 - 17.0 * full
    pen.fill_style = fade(pen, ground - 2.0, ground + 18.0, ["#a8e2f5", "#3f94c9", "#245f99"])
    pen.begin_path()
    pen.ellipse(middle.x, surface, reach, 19.0 * full, 0, 0, pi)
    pen.fill()
    pen.fill_style = "rgb(255 255 255 / 0.7)"
    for i in 0..3 {
      drift = reach * 0.55 * (seconds * 0.7 + F64(i) * 2.1).sin()
      pen.fill_rect(middle.x + drift - 6.0, surface + 1.5 + 3.0 * F64(i), 12.0 * full, 1)
    }
  }
}

pub fn paint_rain(pen: Pen, forest: Forest, hour: F64) {
  drops = (rainfall(forest, hour) * 170.0).to_int_clamped(0, 170)
  pen.stroke_style = "rgb(205 230 250 / 0.55)"
  pen.line_width = 1.2
  pen.begin_path()
  for i in 0..drops {
    y = (ground * scatter(i, 60) + hour * (70.0 + 30.0 * scatter(i, 61))) % ground
    x = (width + 60.0) * scatter(i, 62) - y * 0.2
    pen.move_to(x + 3.0, y - 15.0)
    pen.line_to(x, y)
  }

  pen.stroke()
}
