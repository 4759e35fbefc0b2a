import ./point { Point, tile }

// The halls, in the order that they're played. `panes` counts the mirrors inside the walls, and
// `glimmer` is how much of the glass can be seen, from 0 to 1.
pub table Level | title: Str      | columns: Int | rows: Int | panes: Int | lamps: Int | glimmer: F64 {
  vestibule     | "The Vestibule" | 8            | 5         | 16         | 2          | 0.09
  gallery       | "The Gallery"   | 9            | 6         | 24         | 3          | 0.05
  ballroom      | "The Ballroom"  | 11           | 7         | 36         | 4          | 0.03
  labyrinth     | "The Labyrinth" | 12           | 7         | 50         | 5          | 0.02
}

pub fn Level.next(self) -> Level? { Level.all.get(Int(self) + 1) }

// How far a point is beyond the nearest wall. It's negative for one that's inside.
pub fn Level.distance_outside(self, point: Point) -> Int {
  max(max(-point.x, point.x - @columns * tile), max(-point.y, point.y - @rows * tile))
}

expect Level.gallery.distance_outside(Point { x: 93_000, y: 20_000 }) == 3_000
expect Level.gallery.distance_outside(Point { x: 40_000, y: 2_000 }) == -2_000
expect Level.vestibule.next() == Level.gallery
expect Level.labyrinth.next() is none
