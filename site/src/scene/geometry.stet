// Points and paths in the picture, whose y grows downward.

pub data Point { x: F64, y: F64 }

pub fn point(x: F64, y: F64) -> Point { Point { x, y } }

pub fn Point.moved(self, dx: F64, dy: F64) -> Point { point(@x + dx, @y + dy) }

pub fn Point.distance_to(self, other: Point) -> F64 { (other.x - @x).hypot(other.y - @y) }

pub fn Point.toward(self, other: Point, share: F64) -> Point {
  point(@x + (other.x - @x) * share, @y + (other.y - @y) * share)
}

// Returns the point that's `share` of the way along a path, by length.
pub fn along(path: [Point], share: F64) -> Point {
  require not path.is_empty()

  var left = length(path) * share.clamp(0.0, 1.0)
  for i in 1..path.size {
    step = path[i - 1].distance_to(path[i])
    if left < step { return path[i - 1].toward(path[i], left / step) }
    left -= step
  }

  path[path.size - 1]
}

pub fn length(path: [Point]) -> F64 {
  var total = 0.0
  for i in 1..path.size { total += path[i - 1].distance_to(path[i]) }
  total
}

// A number from 0 to 1 that looks random, but is the same in every frame for the same arguments.
pub fn scatter(index: Int, salt: Int) -> F64 {
  wave = (F64(index) * 12.9898 + F64(salt) * 78.233).sin() * 43758.5453
  wave - wave.floor()
}

// The same, from -1 to 1.
pub fn jitter(index: Int, salt: Int) -> F64 { scatter(index, salt) * 2.0 - 1.0 }

// How far `value` has gone from `start` to `end`, from 0 to 1.
pub fn progress(value: F64, start: F64, end: F64) -> F64 {
  if value >= end { 1.0 } else if value <= start { 0.0 } else { (value - start) / (end - start) }
}

expect along([point(0.0, 0.0), point(30.0, 0.0), point(30.0, 10.0)], 0.875) == point(30.0, 5.0)
expect along([point(4.0, 4.0), point(4.0, 4.0)], 0.5) == point(4.0, 4.0)
