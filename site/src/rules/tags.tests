import ./hall { Hall }
import ./level { Level }
import ./player
import ./scene { Scene }
import ./vector { distance }

const frame = 1.0 / 40.0

fn play(edit scene: Scene, edit tags: Tags, steering: Vector, frames: Int) {
  for _ in 0..frames {
    _ = scene.advance(steering, frame)
    tags.drop_lost(scene.flames(), scene.game)
  }
}

fn awake_in(level: Level, seed: Int) -> Scene {
  var scene = Scene(Game(Hall(level, seed), seed))
  _ = scene.advance(Vector {}, 2.0)
  _ = scene.advance(Vector {}, 1.0)
  scene
}

fn Tags.tap_at(edit self, x: F64, y: F64, scene: Scene) {
  @tap(Vector { x, y }, scene.flames(), scene.game)
}

// Such as "maybe 3.58 1.31".
fn Tags.described(self, scene: Scene) -> List<Text> {
  @shown_on(scene.flames(), scene.game).map(shown => {
    place = Vector.of(shown.at)
    "{shown.tag.name} {place.x.to_fixed(2)} {place.y.to_fixed(2)}"
  })
}

test "taps go from maybe to not mine to nothing, and one that's near no flame does nothing" {
  var scene = awake_in(:gallery, 11), tags = Tags()
  for expected in ["maybe 1.34 1.44", "not_mine 1.34 1.44", ""] {
    tags.tap_at(1.37, 1.51, scene)
    tags.tap_at(4.0, 20.0, scene)
    expect tags.described(scene).join(", ") == expected
  }

  expect scene.guess(Vector { x: 1.37, y: 1.51 })?.is_mine() == true
}

test "tags follow their flames, and one that has faded out stays gone when its flame is back" {
  var scene = awake_in(:vestibule, 1), tags = Tags()
  for (x, y) in [(3.58, 1.31), (6.42, 0.69), (6.42, 1.31), (6.42, 1.31)] {
    tags.tap_at(x, y, scene)
  }

  fading = tags.by_flame.keys()[1]
  play(edit scene, edit tags, Vector { x: 1.0 }, frames: 20)
  play(edit scene, edit tags, Vector {}, frames: 120)
  expect tags.described(scene) == ["maybe 4.07 1.31", "not_mine 5.93 1.31"]
  play(edit scene, edit tags, Vector { x: -1.0 }, frames: 20)
  play(edit scene, edit tags, Vector {}, frames: 120)
  expect tags.described(scene) == ["maybe 3.58 1.31", "not_mine 6.42 1.31"]

  // It takes a little more than going back for that flame to win its place in the crowd again.
  play(edit scene, edit tags, Vector { x: -1.0 }, frames: 8)
  play(edit scene, edit tags, Vector {}, frames: 120)
  expect scene.flames().any(flame => flame.id() == fading)
  expect tags.by_flame.size == 2 and not tags.by_flame.has(fading)
}

test "a tap on the twin that's just beyond a wall tags the nearest flame inside" {
  var scene = awake_in(:vestibule, 3), tags = Tags()
  play(edit scene, edit tags, Vector { x: -0.6 }, frames: 200)
  candle = Vector.of(scene.game.candle.position)
  expect scene.flames().any(flame => Vector.of(flame.position) == Vector { ..candle, x: -candle.x })
  tags.tap_at(-candle.x, candle.y, scene)
  expect tags.by_flame.keys() == [scene.flames()[0].id()]
}

test "a tie goes the same way whichever of the two is real, or comes first" {
  scene = awake_in(:gallery, 11)
  mine = scene.flames()[0]
  twin = scene.flames().first_where(flame => {
    flame.position == Point { x: mine.position.y, y: mine.position.x }
  }) else panic("there's no twin")

  swapped = [Flame { ..mine, position: twin.position }, Flame { ..twin, position: mine.position }]
  for flames in [[mine, twin], [twin, mine], swapped] {
    expect flame_to_tag(Vector { x: 1.39, y: 1.39 }, flames, scene.game)?.position == twin.position
  }

  // The real flame doesn't win by heading the list when another stands in the very same place.
  for other in scene.flames()[1..] {
    flames = [mine, Flame { ..other, position: mine.position }]
    if other.turn(Vector { x: 1.0, y: 2.0 }) == Vector { x: 1.0, y: 2.0 } { continue }
    expect flame_to_tag(Vector.of(mine.position), flames, scene.game)?.id() == other.id()
  }
}

// The tests' own way to follow a flame, which uses no id. It moves as its mirrors say, and it's
// still there if there's a flame in that place which moves in that way.
data Followed { first: Flame, tag: Tag }

fn Followed.find(self, flames: [Flame], game: Game) -> Flame? {
  var place = if @first.origin == :candle { game.candle.position } else { @first.position }
  if @first.origin == :candle and @first.phantom is some(phantom) {
    for mirror in phantom.reflection.mirrors { place = mirror.reflect(place) }
  }

  askew = Vector { x: 1.0, y: 2.0 }
  try flames.first_where(flame => {
    flame.origin == @first.origin
      and flame.position == place
      and flame.turn(askew) == @first.turn(askew)
  })
}

// Tags each flame inside the walls that has no tag yet, and that a tap can single out.
fn tag_the_rest(edit tags: Tags, edit followed: List<Followed>, scene: Scene) {
  flames = scene.flames()
  taken = followed.filter_map(one => one.find(flames, scene.game)?.position)
  for i, flame in flames {
    is_stacked = flames.count(other => other.position == flame.position) > 1
    if is_stacked or taken.has(flame.position) or not scene.game.hall.contains(flame.position) {
      continue
    }

    for _ in 0..=i % 2 { tags.tap(Vector.of(flame.position), flames, scene.game) }
    followed.push(Followed { first: flame, tag: if i % 2 == 0 { :maybe } else { :not_mine } })
  }
}

// A flame that stands still keeps its tag. One that moves has it for as long as it shows.
fn expect_on_their_flames(tags: Tags, edit followed: List<Followed>, scene: Scene) {
  (flames, game) = (scene.flames(), scene.game)
  followed.retain(one => {
    one.first.turn(Vector { x: 1.0 }) == Vector {}
      or (one.find(flames, game) is some(flame) and visibility(flame, game) > 0.0)
  })

  expected = followed.map(one => {
    flame = one.find(flames, game) else panic("a flame that stands still has gone")
    ShownTag { tag: one.tag, at: flame.position, alpha: visibility(flame, game) }
  })

  expect tags.shown_on(flames, game) == expected
}

test "on any walk, each tag stays on its own flame, and the lamps' tags last through the dark" {
  set_time_limit(2m)
  var scene = awake_in(each(Level.all), each(1..=5)), tags = Tags(), followed = List<Followed>()
  for lamps_lit in 0..2 {
    tag_the_rest(edit tags, edit followed, scene)
    still = followed.count(one => one.first.origin != :candle)
    expect followed.size - still >= 12 and (still > 0) == (lamps_lit > 0)
    var way = player.way_to(player.next_goal(scene.game), scene.game)
    while scene.game.phase == :gliding {
      expect_on_their_flames(tags, edit followed, scene)
      play(edit scene, edit tags, player.steer_along(edit way, scene.game), frames: 1)
    }

    for _ in 0..150 {
      expect_on_their_flames(tags, edit followed, scene)
      play(edit scene, edit tags, Vector {}, frames: 1)
    }

    expect tags.by_flame.size == still
  }
}

fn light_lamp(edit scene: Scene, edit tags: Tags, lamp: Point) {
  var way = player.way_to(lamp, scene.game)
  while scene.game.phase == :gliding {
    play(edit scene, edit tags, player.steer_along(edit way, scene.game), frames: 1)
  }

  play(edit scene, edit tags, Vector {}, frames: 150)
}

test "a tag doesn't pass to another flame that comes out of the dark almost in the same place" {
  var scene = awake_in(:labyrinth, 7), tags = Tags()
  first =
    scene.game.dark_lamps().first_where(lamp => lamp.is_within(100, Point { x: 43_400, y: 34_300 }))
  light_lamp(edit scene, edit tags, first else panic("there's no such lamp"))
  for _ in 0..2 { tags.tap_at(5.66, 6.57, scene) }
  for lamp in scene.game.dark_lamps() {
    light_lamp(edit scene, edit tags, lamp)
    expect tags.described(scene) == ["not_mine 5.66 6.57"]
  }

  near =
    scene.flames().filter(flame => flame.position.is_within(400, Point { x: 56_600, y: 65_700 }))
  expect scene.game.is_exit_open() and near.size == 2 and near[0].origin == :candle
}

// Were it otherwise, the tags would say something about where the candle had gone.
test "the same tags come back in the same places, wherever the candle strays, until the ending" {
  set_time_limit(2m)
  var scene = awake_in(each(Level.all), each(1..=2)), tags = Tags()
  while not scene.game.is_over() {
    flames = scene.flames()
    for flame in flames {
      if tags.by_flame.has(flame.id()) { continue }
      tags.tap(Vector.of(flame.position), flames, scene.game)
    }

    tagged = tags.described(scene)
    var way = player.way_to(player.next_goal(scene.game), scene.game)
    while scene.game.phase == :gliding {
      play(edit scene, edit tags, player.steer_along(edit way, scene.game), frames: 1)
    }

    if scene.game.is_over() { break }
    unmoved = tags.described(scene).filter(tag => tagged.has(tag))
    play(edit scene, edit tags, Vector {}, frames: 88)
    expect tags.shown_on(scene.flames(), scene.game).all(shown => shown.alpha == 0.0)
    play(edit scene, edit tags, Vector {}, frames: 60)
    expect tags.described(scene) == unmoved
  }

  expect scene.game.phase == :escaped and tags.by_flame.size == 0
}
