import ./point { Point, tile }
import ./vector { Vector }

// The halls, in the order that they're played. `panes` counts the mirrors inside the walls, `crowd`
// is the most reflections that the candle has, and `glimmer` is how well the glass shows, up to 1.
pub table Level | title: Str | columns: Int | rows: Int | panes: Int | lamps: Int | crowd: Size
    | glimmer: F64 {
  vestibule | "The Vestibule" | 8  | 5 | 16 | 2 | 40 | 0.09
  gallery   | "The Gallery"   | 9  | 6 | 24 | 3 | 50 | 0.06
  ballroom  | "The Ballroom"  | 11 | 7 | 36 | 4 | 60 | 0.04
  labyrinth | "The Labyrinth" | 12 | 7 | 50 | 5 | 70 | 0.03
}

pub fn Level.next(self) -> Level? { Level.all.get(Int(self) + 1) }

// The floor's width and depth, in tiles.
pub fn Level.size(self) -> Vector { Vector { x: F64(@columns), y: F64(@rows) } }

// No route needs more legs than this, since each tile has four places to turn.
pub fn Level.most_legs(self) -> Int { @columns * @rows * 4 }

// How far a point is beyond the nearest wall. It's negative for one that's inside.
pub fn Level.distance_outside(self, point: Point) -> Int {
  max(max(-point.x, point.x - @columns * tile), max(-point.y, point.y - @rows * tile))
}

expect Level.gallery.distance_outside(Point { x: 93_000, y: 20_000 }) == 3_000
expect Level.gallery.distance_outside(Point { x: 40_000, y: 2_000 }) == -2_000
expect Level.vestibule.next() == Level.gallery
expect Level.labyrinth.next() is none
