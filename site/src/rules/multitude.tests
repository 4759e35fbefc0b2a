import ./hall { Hall }
import ./level { Level }
import ./light
import ./point { Point }
import ./rays { expect_true_ray }
import ./vector { Vector }

fn shown(hall: Hall, source: Point) -> List<Phantom> {
  Multitude(source, hall, hall.level.crowd).phantoms.values()
}

test "a reflection is where a ray that really meets its mirrors seems to come from" (
  level: Level,
  seed: u32,
) {
  hall = Hall(level, seed)
  source = hall.lamp(0)
  for phantom in shown(hall, source) {
    reflection = phantom.reflection
    ray = light.ray_along(source, reflection.mirrors) else panic("no light makes it")
    expect_true_ray(source, ray, reflection.mirrors, reflection.position)
  }
}

test "a ray is found for each reflection where the beam ends at two panes that cross" {
  hall = Hall(:labyrinth, 3_379_708_095)
  for phantom in shown(hall, hall.lamp(0)) {
    expect light.ray_along(hall.lamp(0), phantom.reflection.mirrors) is not none
  }
}

test "no two flames are in one place, and none hides the real one" (level: Level, seed: u32) {
  hall = Hall(level, seed)
  places = shown(hall, hall.lamp(0)).map(phantom => phantom.reflection.position) + [hall.lamp(0)]
  expect Set.of(places).size == places.size
}

test "there are dozens of reflections, which move forward, backward and sideways" {
  hall = Hall(each(Level.vestibule, Level.gallery, Level.ballroom, Level.labyrinth), each(1..=5))
  phantoms = shown(hall, hall.lamp(0))
  expect 24 <= phantoms.size <= hall.level.crowd
  ways = Set.of(phantoms.map(phantom => phantom.reflection.turn(Vector { x: 1.0 }).to_point()))
  expect ways.size == 4
}

// In a bare part of a small hall, most reflections fall beyond the walls.
test "nine lamps in ten have two dozen reflections, and none has just a few" {
  level = each(Level.all)
  var sizes = List<Int>()
  for seed in 1..=100 {
    hall = Hall(level, seed)
    for lamp in hall.lamps() { sizes.push(shown(hall, lamp).size) }
  }

  expect sizes.count(size => size >= 24) * 10 >= sizes.size * 9
  expect sizes.all(size => size > 6)
}

test "a flame that comes up to a pane meets its twin there" (level: Level, seed: u32) {
  hall = Hall(level, seed)
  pane = hall.panes().first_where(mirror => mirror.slant == :upright) else return
  twin = Point { x: pane.from.x + 1_600, y: pane.from.y + 4_000 }
  source = Point { x: pane.from.x - 1_600, y: twin.y }
  expect shown(hall, source).any(phantom => phantom.reflection.position == twin)
}

test "reflections fade in, and those that lose their light fade out and go" {
  hall = Hall(:gallery, 1)
  var multitude = Multitude(hall.lamp(0), hall, 30)
  multitude.fade(0.175)
  expect multitude.phantoms.all((_, phantom) => phantom.presence == 0.5)
  multitude.fade(1.0)

  multitude.follow(hall.lamp(1))
  multitude.trace_light()
  multitude.fade(0.35)
  expect multitude.phantoms.any((_, phantom) => phantom.presence == 0.5)
  multitude.fade(0.35)
  expect multitude.phantoms.size == 30
  expect multitude.phantoms.all((_, phantom) => phantom.presence == 1.0)
}
