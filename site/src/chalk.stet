// What the player has chalked, and the stroke that they're making. Nothing here changes the game.
import ./picture/sketch { Sketch }
import ./rules/level { Level }
import ./rules/lines { Lines, Stretch, nearest_corner, run_between }
import ./rules/scene { Scene }
import ./rules/tags { Tags }
import ./rules/vector { Vector }

// What's pressing the chalk to the floor. Only one thing does at a time.
pub type Grip = pointer(Int) | space

// It's in tiles, so it keeps its place if the screen is turned.
data Stroke { grip: Grip, from: Vector, to: Vector, has_moved: Bool = false }

pub var lines = Lines()
var tags = Tags()
var stroke: Stroke? = none

// Only the keys move the tip, so it's hidden from someone who chalks with a finger or the mouse.
pub var is_tip_hidden = false

pub fn wipe() {
  @lines = Lines()
  @tags = Tags()
}

pub fn drop_stroke() { @stroke = none }

pub fn show_tip() { @is_tip_hidden = false }
pub fn hide_tip() { @is_tip_hidden = true }

pub fn press(grip: Grip, place: Vector) {
  @is_tip_hidden = grip is :pointer(_)
  if @stroke is none { @stroke = Stroke { grip, from: place, to: place } }
}

// It's still a tap until it has gone more than `slack` tiles from where it began.
pub fn move(grip: Grip, place: Vector, slack: F64 = 0.0) {
  if edit @stroke is some(held) and held.grip == grip {
    held.to = place
    if (place - held.from).length() > slack { held.has_moved = true }
  }
}

pub fn cancel(grip: Grip) {
  if @stroke?.grip == grip { drop_stroke() }
}

// Ends a drag, or else returns the place that was tapped.
pub fn lift(grip: Grip, level: Level) -> Vector? {
  held = copy @stroke else return none
  if held.grip != grip { return none }
  drop_stroke()
  if not held.has_moved { return held.to }
  @lines.toggle(held.run(level))
  none
}

pub fn tag(place: Vector, scene: Scene) { @tags.tap(place, scene.flames(), scene.game) }

pub fn drop_lost_tags(scene: Scene) {
  if @tags.by_flame.size > 0 { @tags.drop_lost(scene.flames(), scene.game) }
}

fn Stroke.run(self, level: Level) -> List<Stretch> {
  run_between(nearest_corner(@from, level), nearest_corner(@to, level), level)
}

pub fn to_draw(level: Level) -> Sketch {
  if @stroke is some(held) and held.has_moved {
    ends = [held.from, held.to].map(end => nearest_corner(end, level))
    return Sketch { lines: @lines, tags: @tags, run: held.run(level), ends }
  }

  Sketch { lines: @lines, tags: @tags }
}
