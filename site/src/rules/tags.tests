import ./game { Event }
import ./level { Level }
import ./player { Playable, awake_in, motion_of, moves_like_candle }
import ./scene { Scene }
import ./vector { distance }

// A scene with its tags, which are looked after in each frame as the page does it.
data Tagged { scene: Scene, tags: Tags = Tags() }

fn Tagged.new(level: Level, seed: Int) -> Tagged { Tagged { scene: awake_in(level, seed) } }

Tagged is Playable {
  fn game_so_far(self) -> read Game { @scene.game }

  fn play_frame(edit self, steering: Vector) -> Event? {
    event = @scene.play_frame(steering)
    @tags.drop_lost(@scene.flames(), @scene.game)
    event
  }
}

fn Tagged.tap_at(edit self, x: F64, y: F64) {
  @tags.tap(Vector { x, y }, @scene.flames(), @scene.game)
}

fn Tagged.shown(self) -> List<ShownTag> { @tags.shown_on(@scene.flames(), @scene.game) }

// Such as "maybe 3.58 1.31".
fn Tagged.described(self) -> List<Text> {
  @shown().map(shown => {
    place = Vector.of(shown.at)
    "{shown.tag.name} {place.x.to_fixed(2)} {place.y.to_fixed(2)}"
  })
}

test "taps go from maybe to not mine to nothing, and one that's near no flame does nothing" {
  var play = Tagged(:gallery, 11)
  for expected in ["maybe 1.34 1.44", "not_mine 1.34 1.44", ""] {
    play.tap_at(1.37, 1.51)
    play.tap_at(4.0, 20.0)
    expect play.described().join(", ") == expected
  }

  expect play.scene.guess(Vector { x: 1.37, y: 1.51 })?.is_mine() == true
}

test "tags follow their flames, and one that has faded out stays gone when its flame is back" {
  var play = Tagged(:vestibule, 1)
  for (x, y) in [(3.58, 1.31), (6.42, 0.69), (6.42, 1.31), (6.42, 1.31)] { play.tap_at(x, y) }

  fading = play.tags.by_flame.keys()[1]
  play.steer(Vector { x: 1.0 }, frames: 20)
  play.rest(frames: 120)
  expect play.described() == ["maybe 4.07 1.31", "not_mine 5.93 1.31"]
  play.steer(Vector { x: -1.0 }, frames: 20)
  play.rest(frames: 120)
  expect play.described() == ["maybe 3.58 1.31", "not_mine 6.42 1.31"]

  // It takes a little more than going back for that flame to win its place in the crowd again.
  play.steer(Vector { x: -1.0 }, frames: 8)
  play.rest(frames: 120)
  expect play.scene.flames().any(flame => flame.id() == fading)
  expect play.tags.by_flame.size == 2 and not play.tags.by_flame.has(fading)
}

test "a tap on the twin that's just beyond a wall tags the nearest flame inside" {
  var play = Tagged(:vestibule, 3)
  play.steer(Vector { x: -0.6 }, frames: 200)
  candle = Vector.of(play.scene.game.candle.position)
  expect play.scene.flames()
    .any(flame => Vector.of(flame.position) == Vector { ..candle, x: -candle.x })
  play.tap_at(-candle.x, candle.y)
  expect play.tags.by_flame.keys() == [play.scene.flames()[0].id()]
}

test "a tie goes the same way whichever of the two is real, or comes first" {
  scene = awake_in(:gallery, 11)
  mine = scene.flames()[0]
  twin = scene.flames().first_where(flame => {
    flame.position == Point { x: mine.position.y, y: mine.position.x }
  }) else panic("there's no twin")

  swapped = [Flame { ..mine, position: twin.position }, Flame { ..twin, position: mine.position }]
  for flames in [[mine, twin], [twin, mine], swapped] {
    expect flame_to_tag(Vector { x: 1.39, y: 1.39 }, flames, scene.game)?.position == twin.position
  }

  // The real flame doesn't win by heading the list when another stands in the very same place.
  for other in scene.flames()[1..] {
    flames = [mine, Flame { ..other, position: mine.position }]
    if moves_like_candle(other) { continue }
    expect flame_to_tag(Vector.of(mine.position), flames, scene.game)?.id() == other.id()
  }
}

// The tests' own way to follow a flame, which uses no id. It moves as its mirrors say, and it's
// still there if there's a flame in that place which moves in that way.
data Followed { first: Flame, tag: Tag }

fn Followed.find(self, flames: [Flame], game: Game) -> Flame? {
  var place = if @first.origin == :candle { game.candle.position } else { @first.position }
  if @first.origin == :candle and @first.phantom is some(phantom) {
    for mirror in phantom.reflection.mirrors { place = mirror.reflect(place) }
  }

  try flames.first_where(flame => {
    flame.origin == @first.origin
      and flame.position == place
      and motion_of(flame) == motion_of(@first)
  })
}

// Tags each flame inside the walls that has no tag yet, and that a tap can single out.
fn tag_the_rest(edit tags: Tags, edit followed: List<Followed>, scene: Scene) {
  flames = scene.flames()
  taken = followed.filter_map(one => one.find(flames, scene.game)?.position)
  for i, flame in flames {
    is_stacked = flames.count(other => other.position == flame.position) > 1
    if is_stacked or taken.has(flame.position) or not scene.game.hall.contains(flame.position) {
      continue
    }

    for _ in 0..=i % 2 { tags.tap(Vector.of(flame.position), flames, scene.game) }
    followed.push(Followed { first: flame, tag: if i % 2 == 0 { :maybe } else { :not_mine } })
  }
}

// A flame that stands still keeps its tag. One that moves has it for as long as it shows.
fn expect_on_their_flames(play: Tagged, edit followed: List<Followed>) {
  (flames, game) = (play.scene.flames(), play.scene.game)
  followed.retain(one => {
    one.first.turn(Vector { x: 1.0 }) == Vector {}
      or (one.find(flames, game) is some(flame) and visibility(flame, game) > 0.0)
  })

  expected = followed.map(one => {
    flame = one.find(flames, game) else panic("a flame that stands still has gone")
    ShownTag { tag: one.tag, at: flame.position, alpha: visibility(flame, game) }
  })

  expect play.tags.shown_on(flames, game) == expected
}

test "on any walk, each tag stays on its own flame, and the lamps' tags last through the dark" {
  set_time_limit(2m)
  var play = Tagged(each(Level.all), each(1..=5)), followed = List<Followed>()
  for lamps_lit in 0..2 {
    tag_the_rest(edit play.tags, edit followed, play.scene)
    still = followed.count(one => one.first.origin != :candle)
    expect followed.size - still >= 12 and (still > 0) == (lamps_lit > 0)
    expect_on_their_flames(play, edit followed)
    play.walk_to(
      player.next_goal(play.scene.game),
      after_frame: now => expect_on_their_flames(now, edit followed),
    )

    for _ in 0..150 {
      play.rest(frames: 1)
      expect_on_their_flames(play, edit followed)
    }

    expect play.tags.by_flame.size == still
  }
}

test "a tag doesn't pass to another flame that comes out of the dark almost in the same place" {
  var play = Tagged(:labyrinth, 7)
  first = play.scene.game.dark_lamps()
    .first_where(lamp => lamp.is_within(100, Point { x: 43_400, y: 34_300 }))
  play.walk_to(first else panic("there's no such lamp"))
  play.rest(frames: 150)
  for _ in 0..2 { play.tap_at(5.66, 6.57) }
  for lamp in play.scene.game.dark_lamps() {
    play.walk_to(lamp)
    play.rest(frames: 150)
    expect play.described() == ["not_mine 5.66 6.57"]
  }

  near = play.scene.flames()
    .filter(flame => flame.position.is_within(400, Point { x: 56_600, y: 65_700 }))
  expect play.scene.game.is_exit_open() and near.size == 2 and near[0].origin == :candle
}

// Were it otherwise, the tags would say something about where the candle had gone.
test "the same tags come back in the same places, wherever the candle strays, until the ending" {
  set_time_limit(2m)
  var play = Tagged(each(Level.all), each(1..=2))
  while not play.scene.game.is_over() {
    flames = play.scene.flames()
    for flame in flames {
      if play.tags.by_flame.has(flame.id()) { continue }
      play.tags.tap(Vector.of(flame.position), flames, play.scene.game)
    }

    tagged = play.described()
    play.walk_on()
    if play.scene.game.is_over() { break }
    unmoved = play.described().filter(tag => tagged.has(tag))
    play.rest(frames: 88)
    expect play.shown().all(shown => shown.alpha == 0.0)
    play.rest(frames: 60)
    expect play.described() == unmoved
  }

  expect play.scene.game.phase == :escaped and play.tags.by_flame.size == 0
}
