// One false flame.
import ./light { max_depth }
import ./mirror { Mirror }
import ./point { Point }
import ./vector { Vector }

// Where `source` appears after its light has met each of these mirrors in turn.
pub spec fn seen_through(mirrors: [Mirror], source: Point) -> Point {
  last = mirrors.last() else return source
  last.reflect(seen_through(mirrors[..mirrors.size - 1], source))
}

pub type Reflection {
  pub readonly source: Point,
  pub readonly mirrors: List<Mirror>,
  pub readonly position: Point,
}
  // It's a true reflection of its source through a definite sequence of mirrors, up to a fixed
  // depth, which README.md gives as five.
  claim @position == seen_through(@mirrors, @source)
  claim 1 <= @mirrors.size <= 5

// The reflection that's made by bouncing off the mirrors of these indexes, unless there are none or
// too many.
pub fn Reflection.along(bounces: [Int], source: Point, glass: [Mirror]) -> Reflection? {
  claim (result is none) == not (1 <= bounces.size <= max_depth)
  claim if result is some(made) { made.is_of(source, glass) }

  if not (1 <= bounces.size <= max_depth) { return none }
  mirrors = bounces.map(index => glass[index])
  Reflection { source, position: reflect_through(mirrors, source), mirrors }
}

// It's a reflection of this source, and uses no mirror but these.
pub spec fn Reflection.is_of(self, source: Point, glass: [Mirror]) -> Bool {
  @source == source and every mirror in @mirrors { glass.has(mirror) }
}

pub fn Reflection.follow(edit self, source: Point) {
  claim @source == source and @mirrors == old @mirrors

  @source = source
  @position = reflect_through(@mirrors, source)
}

// Which way the reflection goes when its source goes in `direction`.
pub fn Reflection.turn(self, direction: Vector) -> Vector {
  Vector.of(reflect_through(@mirrors, @source.plus(direction.to_point())).minus(@position))
}

// Mirrors can turn or flip a motion in eight ways. This direction runs along no pane, so each of
// the eight sends it somewhere different, and that one try tells how a flame moves every way.
pub const askew = Vector { x: 2.0, y: 1.0 }

pub fn Reflection.moves_like_source(self) -> Bool { @turn(askew) == askew }

fn reflect_through(mirrors: [Mirror], source: Point) -> Point {
  claim result == seen_through(mirrors, source)

  var image = source
  for at, mirror in mirrors {
    invariant image == seen_through(mirrors[..at], source)

    image = mirror.reflect(image)
  }

  image
}
