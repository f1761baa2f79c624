// The few strokes that the whole picture is made of.
import browser
import math { tau }

import ./geometry { Point, jitter }

pub type Pen = CanvasRenderingContext2D

pub fn dot(pen: Pen, at: Point, radius: F64, color: Str) { oval(pen, at, radius, radius, color) }

pub fn oval(pen: Pen, at: Point, half_width: F64, half_height: F64, color: Str, tilt: F64 = 0.0) {
  pen.fill_style = color
  pen.begin_path()
  pen.ellipse(at.x, at.y, half_width, half_height, tilt, 0, tau)
  pen.fill()
}

// Strokes a smooth line from the first point to the last, which bends toward those between.
pub fn curve(pen: Pen, path: [Point], thickness: F64, color: Str) {
  pen.stroke_style = color
  pen.line_width = thickness
  pen.line_cap = :round
  pen.begin_path()
  pen.move_to(path[0].x, path[0].y)
  for i in 1..path.size {
    end = if i >= path.size - 2 { path[path.size - 1] } else { path[i].toward(path[i + 1], 0.5) }
    pen.quadratic_curve_to(path[i].x, path[i].y, end.x, end.y)
    if i >= path.size - 2 { break }
  }

  pen.stroke()
}

// Starts a path that's a lumpy oval with a flattish floor, as a chamber has.
pub fn trace_cave(pen: Pen, at: Point, half_width: F64, half_height: F64) {
  corners = List.filled_by(18, i => {
    angle = tau * F64(i) / 18.0
    swell = 1.03 + 0.05 * jitter(i, at.x.to_int_clamped(0, 9999))
    rise = min(angle.sin() * (if angle.sin() > 0.0 { 1.35 } else { swell }), 0.92)
    at.moved(angle.cos() * half_width * swell, rise * half_height)
  })

  start = corners[17].toward(corners[0], 0.5)
  pen.begin_path()
  pen.move_to(start.x, start.y)
  for i, corner in corners {
    end = corner.toward(corners[(i + 1) % 18], 0.5)
    pen.quadratic_curve_to(corner.x, corner.y, end.x, end.y)
  }
}

// Fills a pointed leaf that grows from `base` in the direction of `angle`.
pub fn blade(pen: Pen, base: Point, angle: F64, length: F64, breadth: F64, color: Str) {
  (dx, dy) = (angle.cos(), angle.sin())
  belly = base.moved(dx * length * 0.42, dy * length * 0.42)
  pen.fill_style = color
  pen.begin_path()
  pen.move_to(base.x, base.y)
  pen.quadratic_curve_to(
    belly.x - dy * breadth,
    belly.y + dx * breadth,
    base.x + dx * length,
    base.y + dy * length,
  )
  pen.quadratic_curve_to(belly.x + dy * breadth, belly.y - dx * breadth, base.x, base.y)
  pen.fill()
}

// A soft light, or a shadow, that fades to nothing at `radius`. `rgb` is as in "255 240 200".
pub fn glow(pen: Pen, at: Point, radius: F64, rgb: Str, strength: F64) {
  light = pen.create_radial_gradient(at.x, at.y, 0, at.x, at.y, radius)
  light.add_color_stop(0, "rgb({rgb} / {strength.to_fixed(3)})")
  light.add_color_stop(1, "rgb({rgb} / 0)")
  pen.fill_style = light
  pen.fill_rect(at.x - radius, at.y - radius, radius * 2.0, radius * 2.0)
}

// A gradient that runs down from `top` to `bottom`, through evenly spaced colors.
pub fn fade(pen: Pen, top: F64, bottom: F64, colors: [Str]) -> CanvasGradient {
  gradient = pen.create_linear_gradient(0, top, 0, bottom)
  for i, color in colors {
    gradient.add_color_stop(F64(i) / F64(colors.size - 1), color)
  }

  gradient
}

pub fn write(pen: Pen, text: Str, at: Point, size: Int, color: Str) {
  pen.font = "700 {size}px system-ui, sans-serif"
  pen.text_align = :center
  pen.text_baseline = :middle
  pen.fill_style = color
  pen.fill_text(text, at.x, at.y)
}
