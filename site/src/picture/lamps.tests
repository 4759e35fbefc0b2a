import math { tau }
import test_tabs
import ../chalker { tag_flames, tag_seen }
import ../rules/hall { Hall }
import ../rules/level { Level }
import ../rules/multitude { Multitude }
import ../rules/point { Point }
import ../visitor { Visitor, at }

with test_tabs

// How bright a place beside a lamp is to someone who sees no color, from 0 to 255.
fn gray_beside(visitor: Visitor, lamp: Point, offset: Vector) -> Int {
  color = visitor.color_beside(lamp, offset.x, offset.y)
  (3 * color.r + 6 * color.g + color.b) / 10
}

// The light in a square of floor around a lamp.
fn light_around(visitor: Visitor, lamp: Point) -> Int {
  var total = 0
  for x in -6..=6 {
    for y in -7..=5 {
      total += gray_beside(visitor, lamp, Vector { x: F64(x), y: F64(y) } / 10.0)
    }
  }

  total
}

fn expect_lit_lamps_to_outshine_dark_ones(visitor: Visitor) {
  dark = visitor.twin.game.dark_lamps()
  lit = visitor.twin.game.hall.lamps().filter(lamp => not dark.has(lamp))
  brightest = dark.map(lamp => light_around(visitor, lamp)).max() else panic("none is dark")
  for lamp in lit { expect light_around(visitor, lamp) > brightest * 5 / 4 }
}

test "a dark lamp with a reflection on its wick is dimmer than a lit one, until it's lit" {
  set_time_limit(5m)
  var visitor = Visitor(level: :labyrinth, seed: 7, is_on_phone: each(false, true))
  visitor.walk_to(at(4.34, 3.43))
  if not visitor.is_on_phone { visitor.tab.resize(1280, 800) }
  visitor.wait_to_wake()
  expect visitor.tally()[0] == "1 of 5"
  expect_lit_lamps_to_outshine_dark_ones(visitor)

  lamp = at(7.44, 0.32)
  on_wick = visitor.twin.flames().first_where(flame => flame.position.is_within(300, lamp))
  flame = on_wick?.position else panic("there's no flame on the wick")
  expect visitor.sees_flame_at(flame)
  tag_flames(visitor, [flame])
  visitor.hold([])
  expect tag_seen(visitor, flame) == "maybe"

  visitor.walk_to(lamp)
  visitor.wait_to_wake()
  expect visitor.tally()[0] == "2 of 5"
  expect not visitor.twin.game.dark_lamps().any(dark => dark.is_within(100, lamp))
  expect_lit_lamps_to_outshine_dark_ones(visitor)
}

// The grays at 24 places on a circle around a lantern.
fn grays_around(visitor: Visitor, lamp: Point, radius: F64) -> List<Int> {
  List.filled_by(24, i => {
    gray_beside(visitor, lamp, Vector { y: -0.15 } + Vector.at_angle(F64(i) * tau / 24.0) * radius)
  })
}

// This goes by shape alone. A lit lamp has twelve rays, and a dark one stands in a round shadow.
// Flames may cover parts of either.
fn lamp_seen(visitor: Visitor, lamp: Point) -> Text {
  rays = grays_around(visitor, lamp, 0.57).chunks(2).list().count(pair => pair[1] > pair[0] + 50)
  shaded = grays_around(visitor, lamp, 0.44).count(gray => gray < 30)
  if rays >= 8 and shaded < 12 { return "lit" }
  if rays <= 3 and shaded >= 12 { return "dark" }
  "unclear, with {rays} rays and {shaded} of 24 places in shadow"
}

// A lamp that has a reflection of the first lamp on its wick.
fn haunted_lamp(hall: Hall) -> Point? {
  phantoms = Multitude(hall.lamp(0), hall, 28).phantoms
  try hall.lamps()[1..].first_where(lamp => {
    phantoms.any((_, phantom) => phantom.reflection.position.is_within(500, lamp))
  })
}

fn expect_true_lamps(visitor: Visitor) {
  game = visitor.twin.game
  for i, lamp in game.hall.lamps() {
    expect lamp_seen(visitor, lamp) == if game.is_lit[i] { "lit" } else { "dark" }
  }
}

test "each lamp's shape says whether it's lit, in halls where reflections stand on dark ones" {
  set_time_limit(8m)
  (level, is_on_phone) = each(
    (Level.vestibule, false),
    (Level.gallery, true),
    (Level.ballroom, false),
    (Level.labyrinth, true),
  )
  var seed = 100
  while haunted_lamp(Hall(level, seed)) is none { seed += 1 }
  var visitor = Visitor(level: level, seed: seed, is_on_phone: is_on_phone)
  hall = visitor.twin.game.hall
  haunted = haunted_lamp(hall) else panic("it was there before")
  expect_true_lamps(visitor)
  for lamp in [hall.lamp(0), haunted] {
    while visitor.twin.game.dark_lamps().has(lamp) {
      visitor.walk_to(lamp)
      visitor.wait_to_wake()
      expect_true_lamps(visitor)
    }

    expect visitor.sees_flame_at(haunted)
  }
}

test "a lamp that catches sends its ring out from itself, and not from the flame that lit it" {
  set_time_limit(2m)
  var visitor = Visitor()
  lamp = visitor.twin.game.hall.lamp(1)
  visitor.walk_to(lamp)
  visitor.tab.resize(1280, 800)
  visitor.hold([], frames: 2)
  radius = 0.3 + 4.0 * visitor.twin.game.seconds_in_phase
  ways = List.filled_by(16, i => Vector.at_angle(F64(i) * tau / 16.0))
  on_ring = ways.count(way => {
    gray_beside(visitor, lamp, way * radius)
      > gray_beside(visitor, lamp, way * (radius + 0.04)) + 20
  })

  // A flame may stand beside the ring here and there.
  expect on_ring >= 12
}
