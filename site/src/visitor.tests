// Plays the page through its keys and its pointer, and reads back its words and pixels. The page
// never says where the real candle is, so a twin of its scene is given the same steering, and the
// tests ask that. The twin isn't told of taps, since they move no flame.
import test_tabs { BrowserTab, TestColor, css, open_blank_tab, role, wait }
import ./picture/camera { Camera }
import ./rules/game { Game }
import ./rules/hall { Hall }
import ./rules/level { Level }
import ./rules/mirror { Mirror, is_clear }
import ./rules/player
import ./rules/point { Point }
import ./rules/scene { Flame, Scene }
import ./rules/vector { Vector, distance }

// A place in tiles, right and down from the hall's top left corner on a wide screen.
pub fn at(x: F64, y: F64) -> Point { Vector { x, y }.to_point() }

pub const seen_key = "which-flame.seen"

// What the browser keeps once it has shown the plan of this one hall.
pub fn seen_only(level: Level, seed: Int) -> Text {
  "\{\"halls\":[\{\"level\":\"{level.name}\",\"seed\":{seed}}]}"
}

pub data Visitor {
  tab: BrowserTab,
  twin: Scene,
  seed: Int,
  is_on_phone: Bool,
  held: Set<Text> = Set(),
  // These are counted here, to check the page's own figures.
  tiles_walked: F64 = 0.0,
  ticks_awake: Int = 0,
}

// Enters a hall, and waits for `frames` tenths of a second. The dark takes 16 of those.
pub fn Visitor.new(
  level: Level = :vestibule,
  seed: Int = 1,
  is_on_phone: Bool = false,
  frames: Int = 30,
) -> Visitor {
  tab = open_blank_tab()
  tab.set_frame_rate(10)
  if is_on_phone {
    tab.add_touch_screen()
    tab.resize(390, 700)
  } else {
    tab.resize(740, 480)
  }

  tab.visit("/?hall={level.name}&seed={seed}")
  tab.click("Enter the hall you were sent")
  var visitor = Visitor { tab, twin: Scene(Game(Hall(level, seed), seed)), seed, is_on_phone }
  visitor.hold([], frames: frames)
  visitor
}

// Call this when the page has just entered a hall. It waits until the player can steer.
fn Visitor.start_twin(edit self, level: Level, seed: Int) {
  @twin = Scene(Game(Hall(level, seed), seed))
  @seed = seed
  @wait_to_wake()
}

// Loads the page afresh, in the same browser.
pub fn Visitor.follow_link(edit self, level: Level, seed: Int) {
  @tab.visit("/?hall={level.name}&seed={seed}")
  @tab.click("Enter the hall you were sent")
  @start_twin(level, seed)
}

pub fn Visitor.play_again(edit self) {
  @tab.click("Same hall again")
  @start_twin(@twin.game.hall.level, @seed)
}

// It's as if another tab had just shown this hall's plan.
pub fn Visitor.make_practice(self, is_heard: Bool = true) {
  @tab.store(:local, seen_key, seen_only(@twin.game.hall.level, @seed), is_heard: is_heard)
}

// A phone's hall has had a quarter turn, so that its entrance is at the bottom.
table key_on_phone(key: Str) -> Str {
  "right" => "up"
  "left"  => "down"
  "down"  => "right"
  else    => "left"
}

// Holds down just these arrow keys, for some tenths of a second. They're named as on a wide screen.
pub fn Visitor.hold(edit self, keys: [Text], frames: Int = 1) {
  for key in ["left", "right", "up", "down"] {
    pressed = if @is_on_phone { key_on_phone(key) } else { key }
    if keys.has(key) and not @held.has(key) { @tab.key_down(pressed) }
    if @held.has(key) and not keys.has(key) { @tab.key_up(pressed) }
  }

  @held = Set.of(keys)
  @pass_time(steering_of(keys), frames)
}

// Holds down an arrow key that moves the ring or the chalk's tip, and so not the candle.
pub fn Visitor.move_aim(edit self, key: Text, frames: Int) {
  pressed = if @is_on_phone { key_on_phone(key) } else { key }
  @tab.key_down(pressed)
  @pass_time(Vector {}, frames)
  @tab.key_up(pressed)
}

fn steering_of(keys: [Text]) -> Vector {
  Vector { x: axis(keys, "left", "right"), y: axis(keys, "up", "down") }
}

fn axis(keys: [Text], backward: Str, forward: Str) -> F64 {
  F64(keys.count(key => key == forward) - keys.count(key => key == backward))
}

// Lets the page run, while the twin is steered as the page should be.
pub fn Visitor.pass_time(edit self, steering: Vector, frames: Int) {
  wait(100ms * frames)
  for _ in 0..frames * 4 {
    (was_awake, before) = (@twin.game.phase == :gliding, @twin.game.candle.position)
    _ = @twin.advance(steering, player.frame)
    if was_awake {
      @tiles_walked += distance(before, @twin.game.candle.position)
      @ticks_awake += 1
    }
  }
}

// Steers to the goal in short pushes. It stops there, or as soon as the game takes over.
pub fn Visitor.walk_to(edit self, goal: Point, within: Int = 2_000) {
  var way = player.way_to(goal, @twin.game)
  while @twin.game.phase == :gliding and not @twin.game.candle.position.is_within(within, goal) {
    steering = player.steer_along(edit way, @twin.game)
    var keys = List<Text>()
    if steering.x.abs() > 0.3 {
      keys.push(if steering.x < 0.0 { "left" } else { "right" })
    }

    if steering.y.abs() > 0.3 {
      keys.push(if steering.y < 0.0 { "up" } else { "down" })
    }

    @hold(if @twin.game.candle.velocity.length() > 0.95 { [] } else { keys })
  }

  @hold([])
}

// It ends as the lamp catches.
pub fn Visitor.walk_to_lamp(edit self, place: Point) {
  lamp = @twin.game.dark_lamps().first_where(lamp => lamp.is_within(100, place))
  @walk_to(lamp else panic("there's no dark lamp there"))
  expect @twin.game.phase == :blinded(:dazzled)
}

pub fn Visitor.wait_to_wake(edit self) {
  while @twin.game.phase is :blinded(_) { @hold([]) }
  @hold([], frames: 8)
}

pub fn Visitor.finish(edit self) {
  while not @twin.game.is_over() {
    @wait_to_wake()
    @walk_to(player.next_goal(@twin.game))
  }
}

pub fn Visitor.lose(edit self) {
  while not @twin.game.is_over() {
    @wait_to_wake()
    @snuff()
  }
}

// Rushes down the longest clear run, again and again, until the flame goes out.
pub fn Visitor.snuff(edit self) {
  while @twin.game.phase == :gliding {
    key = ["left", "right", "up", "down"].max_by(key => clear_run(@twin.game, key)) else "up"
    @hold([key], frames: 3)
    while @twin.game.phase == :gliding and @twin.game.candle.velocity.length() > 0.1 {
      @hold([key])
    }
  }

  @hold([])
}

fn clear_run(game: Game, key: Text) -> Int {
  (from, way) = (game.candle.position, steering_of([key]))
  ends = List.filled_by(20, i => from.plus((way * (F64(i) / 2.0)).to_point()))
  ends.count(end => is_clear(game.hall.mirrors, from, end))
}

pub fn Visitor.flames_inside(self) -> List<Flame> { player.flames_inside(@twin) }

pub fn Visitor.flame_at(self, place: Point) -> Flame {
  @twin.flames().first_where(flame => flame.position.is_within(100, place))
    else panic("there's no flame there")
}

// A phone is touched, and a wide screen has a mouse. `pixel` is from the target's top left corner.
pub fn Visitor.press_on(self, target: Str, pixel: Vector) {
  if @is_on_phone {
    @tab.finger_down(target, pixel.x, pixel.y)
  } else {
    @tab.point_at(target, pixel.x, pixel.y)
    @tab.pointer_down()
  }
}

pub fn Visitor.move_to_pixel(self, pixel: Vector) {
  if @is_on_phone {
    @tab.finger_move(css("canvas"), pixel.x, pixel.y)
  } else {
    @tab.point_at(css("canvas"), pixel.x, pixel.y)
  }
}

pub fn Visitor.let_go(self) {
  if @is_on_phone { @tab.finger_up() } else { @tab.pointer_up() }
}

pub fn Visitor.tap_on(self, target: Str, pixel: Vector) {
  @press_on(target, pixel)
  @let_go()
}

pub fn Visitor.press_at(self, place: Point) { @press_on(css("canvas"), @pixel_of(place)) }
pub fn Visitor.move_to(self, place: Point) { @move_to_pixel(@pixel_of(place)) }
pub fn Visitor.tap(self, place: Point) { @tap_on(css("canvas"), @pixel_of(place)) }

// Taps the body of the flame that stands here.
pub fn Visitor.tap_flame(self, wick: Point) {
  @tap_on(css("canvas"), @pixel_beside(wick, 0.0, -0.1))
}

pub fn Visitor.drag(self, from: Point, to: Point) {
  @press_at(from)
  @move_to(to)
  @let_go()
}

pub fn Visitor.narration(self) -> Text { @tab.texts(css(".dashboard p")).join("") }

pub fn Visitor.sees_practice(self) -> Bool { @tab.is_visible(css("header p", text: "Practice")) }

pub fn Visitor.has_chalk_out(self) -> Bool { @tab.attribute("Chalk", "aria-pressed") == "true" }

// The lamps, the matches and the time.
pub fn Visitor.tally(self) -> List<Text> { @tab.texts(css(".tally dd")) }

pub fn Visitor.gauge(self, label: Str) -> Int {
  value = @tab.attribute(css("[role=meter][aria-label={label}]"), "aria-valuenow")
  value?.to_int() else panic("there's no {label} gauge")
}

// layout.tests checks that the plan is turned as it should be.
pub fn Visitor.camera(self) -> Camera {
  box = @tab.bounding_box(css("canvas"))
  room = if @twin.game.is_over() { @tab.bounding_box(css(".room-in-play")) } else { box }
  Camera.fitting(@twin.game.hall.level, box.width, box.height, is_turned: room.height > room.width)
}

pub fn Visitor.pixel_of(self, place: Point) -> Vector { @camera().pixel_of(Vector.of(place)) }

// `x` and `y` are tiles from a flame's wick, right and down on the screen however the hall lies.
pub fn Visitor.pixel_beside(self, wick: Point, x: F64, y: F64) -> Vector {
  camera = @camera()
  camera.pixel_of(Vector.of(wick)) + Vector { x, y } * camera.pixels_per_tile
}

pub fn Visitor.color_of(self, pixel: Vector) -> TestColor {
  @tab.color_at(css("canvas"), pixel.x, pixel.y)
}

pub fn Visitor.color_at(self, place: Point) -> TestColor { @color_of(@pixel_of(place)) }

pub fn Visitor.color_beside(self, wick: Point, x: F64, y: F64) -> TestColor {
  @color_of(@pixel_beside(wick, x, y))
}

// Nothing else is as bright as the heart of a flame, which is just above its wick.
pub fn Visitor.sees_flame_at(self, place: Point) -> Bool {
  color = @color_of(@pixel_of(place) - Vector { y: 2.0 })
  color.r > 245 and color.g > 215
}

pub fn Visitor.sees_every_flame(self) -> Bool {
  @flames_inside().all(flame => @sees_flame_at(flame.position))
}

// The pixels on a short line across a pane, at `share` of the way along it.
pub fn Visitor.colors_across(self, pane: Mirror, share: F64, pixels: Int) -> List<TestColor> {
  (from, to) = (@pixel_of(pane.from), @pixel_of(pane.to))
  across = Vector { x: from.y - to.y, y: to.x - from.x } / (to - from).length()
  List.filled_by(
    2 * pixels + 1,
    i => @color_of(from + (to - from) * share + across * F64(i - pixels)),
  )
}

// How much bluer the panes are than the floor beside them, wherever no flame, lamp or door is in
// the way. On the plan, it's over 150.
pub fn Visitor.contrasts_of_glass(self) -> List<Int> {
  hall = @twin.game.hall
  flames = @twin.flames().map(flame => flame.position)
  fixtures = hall.lamps() + [hall.entrance, hall.exit()]
  var contrasts = List<Int>()
  for pane in hall.panes() {
    for share in [0.25, 0.5, 0.75] {
      place = pane.from.plus((Vector.of(pane.to.minus(pane.from)) * share).to_point())
      if flames.any(flame => place.is_within(5_000, flame)) { continue }
      if fixtures.any(fixture => place.is_within(8_000, fixture)) { continue }
      blues = @colors_across(pane, share, pixels: 4).map(color => color.b).sorted()
      contrasts.push(blues[blues.size - 1] - blues[0])
    }
  }

  contrasts
}
