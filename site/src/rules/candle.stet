// How the candle glides, and what that does to its flame. Speeds are in tiles a second.
import ./mirror { Mirror, Slant, is_clear }
import ./point { Point }
import ./vector { Vector }

// The candle quickly gets up to a stroll, and then goes on gathering speed while it's steered.
const stroll = 0.85
const gathering = 0.1
pub const top_speed = 2.0

// Any faster than this, and the flame starts to die.
pub const calm_speed = 1.15

const seconds_to_respond = 0.2
const seconds_to_coast = 0.28

// A whole flame has a strength of 1.
const recovery_per_second = 0.14
const drain_per_excess_speed = 1.1
const drain_per_knock_speed = 0.22

// Meeting the glass more gently than this isn't a knock.
const gentlest_knock = 0.35

pub type Candle {
  pub readonly position: Point,
  pub readonly velocity: Vector = Vector {},
  pub readonly strength: F64 = 1.0,
}

pub fn Candle.new(position: Point) -> Candle { Candle { position } }
pub fn Candle.is_out(self) -> Bool { @strength <= 0.0 }
pub fn Candle.is_too_fast(self) -> Bool { @velocity.length() > calm_speed }
pub fn Candle.halt(edit self) { @velocity = Vector {} }

// Moves the candle, and returns the velocity that it lost if it knocked against the glass.
pub fn Candle.glide(edit self, steering: Vector, seconds: F64, mirrors: [Mirror]) -> Vector? {
  claim @position == old @position or is_clear(mirrors, old @position, @position)

  wanted = steered(@velocity, steering.limited_to(1.0), seconds)
  @velocity = slid(@position, wanted, seconds, mirrors)
  next = @position.plus((@velocity * seconds).to_point())
  if is_clear(mirrors, @position, next) { @position = next } else { @velocity = Vector {} }

  lost = wanted - @velocity
  is_knock = lost.length() > gentlest_knock
  harm = if is_knock { lost.length() * drain_per_knock_speed } else { 0.0 }
  @strength = (@strength + strength_rate(wanted.length()) * seconds - harm).clamp(0.0, 1.0)
  if is_knock { lost } else { none }
}

fn steered(velocity: Vector, steering: Vector, seconds: F64) -> Vector {
  effort = steering.length()
  if effort == 0.0 { return velocity * (-seconds / seconds_to_coast).exp() }

  pace = (velocity.dot(steering) / effort + gathering).clamp(stroll, top_speed)
  goal = steering * pace
  goal + (velocity - goal) * (-seconds / seconds_to_respond).exp()
}

// What's left of a velocity once any glass that's in the way has turned it aside.
fn slid(position: Point, velocity: Vector, seconds: F64, mirrors: [Mirror]) -> Vector {
  next = position.plus((velocity * seconds).to_point())
  pane = mirrors.first_where(mirror => not mirror.lets_pass(position, next)) else return velocity

  // Around the end of a pane, there's a choice of ways to slide.
  ways = Slant.all.filter(slant => pane.is_parted_by(slant, position, position))
  ways.map(slant => velocity.part_along(Vector.of(slant.step()))).max_by(way => way.length())
    else Vector {}
}

fn strength_rate(speed: F64) -> F64 {
  if speed > calm_speed {
    (calm_speed - speed) * drain_per_excess_speed
  } else {
    recovery_per_second
  }
}
