// What the player has chalked. Nothing here changes the game.
import ./picture/sketch { Sketch }
import ./rules/level { Level }
import ./rules/lines { Lines, Stretch, nearest_corner, run_between }
import ./rules/scene { Scene }
import ./rules/tags { Tags }
import ./rules/vector { Vector }

// A drag of the chalk. It's in tiles, so it keeps its place if the screen is turned.
pub data Stroke { from: Vector, to: Vector }

pub fn Stroke.new(place: Vector) -> Stroke { Stroke { from: place, to: place } }
pub fn Stroke.length(self) -> F64 { (@to - @from).length() }

pub var lines = Lines()
var tags = Tags()

// Only the keys move the tip, so it's hidden from someone who chalks with a finger or the mouse.
pub var is_tip_hidden = false

pub fn wipe() {
  @lines = Lines()
  @tags = Tags()
}

pub fn show_tip() { @is_tip_hidden = false }
pub fn hide_tip() { @is_tip_hidden = true }

pub fn toggle_line(stroke: Stroke, level: Level) { @lines.toggle(stroke.run(level)) }
pub fn tag(place: Vector, scene: Scene) { @tags.tap(place, scene.flames(), scene.game) }

pub fn drop_lost_tags(scene: Scene) {
  if @tags.by_flame.size > 0 { @tags.drop_lost(scene.flames(), scene.game) }
}

fn Stroke.run(self, level: Level) -> List<Stretch> {
  run_between(nearest_corner(@from, level), nearest_corner(@to, level), level)
}

pub fn to_draw(half_drawn: Stroke?, level: Level) -> Sketch {
  stroke = half_drawn else return Sketch { lines: @lines, tags: @tags }
  ends = [stroke.from, stroke.to].map(end => nearest_corner(end, level))
  Sketch { lines: @lines, tags: @tags, run: stroke.run(level), ends }
}
