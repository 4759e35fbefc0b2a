// All the false flames that come from one real one. As the source moves, its light finds new ways
// through the mirrors and loses old ones, so its reflections fade in and out.
import ./hall { Hall }
import ./level { Level }
import ./light
import ./mirror { Mirror }
import ./point { Point, tile }
import ./reflection { Reflection }

const seconds_to_appear = 0.35
const seconds_to_vanish = 0.7

// Reflections are kept up to this far outside the walls, so that the walls show themselves too.
pub const fringe = tile / 2

// Different sequences of mirrors can make the very same reflection. They do just when they agree
// on this point, which lies on none of the lines that a pane can stand on.
const probe = Point { x: 1, y: 2 }

pub data Phantom {
  // Where its mirrors put `probe`, which stays the same even if its light finds another way.
  key: Point,
  reflection: Reflection,
  is_lit: Bool = true,
  // How far it has faded in, from 0 to 1.
  presence: F64 = 0.0,
}

pub type Multitude {
  pub readonly source: Point,
  // Where the source was when its light was last traced.
  pub readonly traced_from: Point,
  pub readonly glass: List<Mirror>,
  level: Level,
  // The most reflections that are lit at once.
  crowd: Size,
  // Each is kept under its own key.
  pub readonly phantoms: Map<Point, Phantom>,
}
  claim every _, phantom in @phantoms { phantom.reflection.is_of(@source, @glass) }

pub fn Multitude.new(source: Point, hall: Hall, crowd: Size) -> Multitude {
  claim result.source == source and result.traced_from == source and result.glass == hall.mirrors

  var multitude = Multitude {
    source,
    traced_from: source,
    glass: hall.mirrors,
    level: hall.level,
    crowd,
    phantoms: Map(),
  }

  multitude.trace_light()
  multitude
}

pub fn Multitude.follow(edit self, source: Point) {
  claim @source == source and @traced_from == old @traced_from and @glass == old @glass

  @source = source
  for _, edit phantom in @phantoms { phantom.reflection.follow(source) }
}

// Lights the reflections that the most rays make from where the source is now.
pub fn Multitude.trace_light(edit self) {
  claim @source == old @source and @traced_from == @source and @glass == old @glass

  @traced_from = @source
  var seen = sightings(@traced_from, @glass, @level)

  // One that's showing counts double, so that two near equals don't keep changing places.
  seen.sort_by(sighting => -sighting.rays * (if @phantoms.has(sighting.key) { 2 } else { 1 }))
  seen.truncate(min(seen.size, @crowd))

  for _, edit phantom in @phantoms { phantom.is_lit = false }
  for sighting in seen {
    reflection =
      Reflection.along(sighting.ray, @source, @glass) else panic("a ray has too many bounces")
    presence = @phantoms.get(sighting.key)?.presence else 0.0
    @phantoms[sighting.key] = Phantom { key: sighting.key, reflection, presence }
  }
}

pub fn Multitude.fade(edit self, seconds: F64) {
  claim @source == old @source and @traced_from == old @traced_from and @glass == old @glass

  for _, edit phantom in @phantoms {
    change = if phantom.is_lit { seconds / seconds_to_appear } else { -seconds / seconds_to_vanish }
    phantom.presence = (phantom.presence + change).clamp(0.0, 1.0)
  }

  @phantoms.retain((_, phantom) => phantom.is_lit or phantom.presence > 0.0)
}

// How many rays make one reflection, and the mirrors of one that takes the fewest bounces to do it.
type Sighting { key: Point, rays: Int, ray: List<Int> }

fn sightings(source: Point, glass: [Mirror], level: Level) -> List<Sighting> {
  var seen = Map<Point, Sighting>()
  light.fan_out(source, glass, ray => {
    if level.distance_outside(image_by(ray, source, glass)) > fringe { return }
    key = image_by(ray, probe, glass)
    if edit seen.get(key) is some(sighting) {
      sighting.rays += 1
      if ray.size < sighting.ray.size { sighting.ray = ray }
    } else {
      seen[key] = Sighting { key, rays: 1, ray }
    }
  })

  // A single ray would slip off its mirrors at the slightest move.
  seen.values().filter(sighting => sighting.rays > 1)
}

fn image_by(ray: [Int], point: Point, glass: [Mirror]) -> Point {
  var image = point
  for index in ray { image = glass[index].reflect(image) }
  image
}
