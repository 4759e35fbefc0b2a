// Plays the page through its keys. The page never says where the real candle is, so a twin of its
// scene is given the same steering, and the tests ask that.
import test_tabs { BrowserTab, TestColor, css, open_blank_tab, wait }
import ./picture/camera { Camera }
import ./rules/game { Game }
import ./rules/hall { Hall }
import ./rules/level { Level }
import ./rules/point { Point }
import ./rules/scene { Scene }
import ./rules/vector { Vector }

pub data Visitor { tab: BrowserTab, twin: Scene, held: Set<Text> = Set() }

pub fn Visitor.new(level: Level = :vestibule, seed: Int = 1) -> Visitor {
  tab = open_blank_tab()
  tab.set_frame_rate(10)
  tab.visit("/")
  var visitor = Visitor { tab, twin: Scene(Game(Hall(level, seed), seed)) }
  visitor.hold([], frames: 30)
  visitor
}

// Holds down just these arrow keys, for some tenths of a second.
pub fn Visitor.hold(edit self, keys: [Text], frames: Int = 1) {
  for key in ["left", "right", "up", "down"] {
    if keys.has(key) and not @held.has(key) { @tab.key_down(key) }
    if @held.has(key) and not keys.has(key) { @tab.key_up(key) }
  }

  @held = Set.of(keys)
  steering = Vector { x: axis(keys, "left", "right"), y: axis(keys, "up", "down") }
  @pass_time(steering, frames)
}

fn axis(keys: [Text], backward: Str, forward: Str) -> F64 {
  F64(keys.count(key => key == forward) - keys.count(key => key == backward))
}

// Lets the page run, while the twin is steered as the page should be.
pub fn Visitor.pass_time(edit self, steering: Vector, frames: Int) {
  wait(100ms * frames)
  for _ in 0..frames * 4 { _ = @twin.advance(steering, 0.025) }
}

pub fn Visitor.pixel_of(self, place: Point) -> Vector {
  box = @tab.bounding_box(css("canvas"))
  Camera.fitting(@twin.game.hall.level, box.width, box.height).pixel_of(Vector.of(place))
}

pub fn Visitor.color_at(self, place: Point) -> TestColor {
  pixel = @pixel_of(place)
  @tab.color_at(css("canvas"), pixel.x, pixel.y)
}

// Nothing else is as bright as the heart of a flame, which is just above its wick.
pub fn Visitor.sees_flame_at(self, place: Point) -> Bool {
  pixel = @pixel_of(place)
  color = @tab.color_at(css("canvas"), pixel.x, pixel.y - 3.0)
  color.r > 245 and color.g > 215
}
