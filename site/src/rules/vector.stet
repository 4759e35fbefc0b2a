import ./point { Point, tile }

// A position, a direction or a velocity, measured in tiles. It's for what needn't be exact.
pub data Vector { x: F64 = 0.0, y: F64 = 0.0 }
pub Vector is vector

pub fn Vector.of(point: Point) -> Vector { Vector { x: F64(point.x), y: F64(point.y) } / F64(tile) }

pub fn Vector.at_angle(radians: F64) -> Vector { Vector { x: radians.cos(), y: radians.sin() } }

pub fn Vector.to_point(self) -> Point { Point { x: to_units(@x), y: to_units(@y) } }

fn to_units(tiles: F64) -> Int {
  (tiles * F64(tile)).round().to_int() else panic("{tiles} tiles isn't a distance")
}

pub fn Vector.dot(self, other: Vector) -> F64 { @x * other.x + @y * other.y }
pub fn Vector.length(self) -> F64 { @dot(self).sqrt() }

pub fn Vector.part_along(self, line: Vector) -> Vector { line * (@dot(line) / line.dot(line)) }

pub fn Vector.limited_to(self, length: F64) -> Vector {
  if @length() <= length { self } else { self * (length / @length()) }
}

pub fn distance(a: Point, b: Point) -> F64 { Vector.of(a.minus(b)).length() }

expect Vector.of(Point { x: 15_000, y: -1 }).to_point() == Point { x: 15_000, y: -1 }
expect distance(Point { x: 30_000, y: 0 }, Point { x: 0, y: 40_000 }) == 5.0
expect Vector { x: 0.0, y: -4.0 }.limited_to(1.0) == Vector { x: 0.0, y: -1.0 }
expect Vector {}.limited_to(1.0) == Vector {}
