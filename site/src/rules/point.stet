// The hall is measured in whole numbers, so that a reflection is exact and a claim can be proved.

// The side of one floor tile.
pub const tile = 10_000

// A place on the floor, or a step from one place to another. y points down.
pub data Point { x: Int = 0, y: Int = 0 }

pub fn Point.plus(self, step: Point) -> Point { Point { x: @x + step.x, y: @y + step.y } }
pub fn Point.minus(self, other: Point) -> Point { Point { x: @x - other.x, y: @y - other.y } }

pub fn Point.is_within(self, distance: Int, other: Point) -> Bool {
  claim result == (squared_distance(self, other) <= distance * distance)

  gap = @minus(other)
  gap.x * gap.x + gap.y * gap.y <= distance * distance
}

pub spec fn squared_distance(a: Point, b: Point) -> Int {
  (a.x - b.x) * (a.x - b.x) + (a.y - b.y) * (a.y - b.y)
}
