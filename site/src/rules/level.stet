// The halls, in the order that they're played. `panes` counts the mirrors inside the walls, and
// `glimmer` is how much of the glass can be seen, from 0 to 1.
pub table Level | title: Str      | columns: Int | rows: Int | panes: Int | lamps: Int | glimmer: F64 {
  vestibule     | "The Vestibule" | 7            | 5         | 7          | 2          | 0.09
  gallery       | "The Gallery"   | 9            | 6         | 15         | 3          | 0.05
  ballroom      | "The Ballroom"  | 11           | 7         | 24         | 4          | 0.03
  labyrinth     | "The Labyrinth" | 12           | 7         | 36         | 5          | 0.02
}

pub fn Level.next(self) -> Level? { Level.all.get(Int(self) + 1) }

expect Level.vestibule.next() == Level.gallery
expect Level.labyrinth.next() is none
