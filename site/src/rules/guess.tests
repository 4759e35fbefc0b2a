import ../picture/flames
import ./beam
import ./level { Level }
import ./player { Playable, flames_inside, just_woken }
import ./point { Point }
import ./rays { expect_true_ray }
import ./scene { Scene }
import ./vector { Vector, distance }

test "a tap while the hall is still dark costs nothing" {
  var scene = just_woken(:gallery, 3)
  expect flames.looks_of(scene.flames(), scene.game).all(look => look.alpha == 0.0)
  decoy = flames_inside(scene).first_where(flame => not flame.is_mine())
  expect scene.guess(Vector.of(decoy?.position else panic("there's no reflection"))) is none
  expect scene.game.seconds == 0.0 and scene.can_guess()
}

test "a tap on the twin that's just beyond a wall isn't taken for the real flame" {
  var scene = just_woken(:vestibule, 3)
  scene.steer(Vector { x: -0.6 }, frames: 200)
  candle = scene.game.candle.position
  twin = Point { ..candle, x: -candle.x }
  expect candle.x < 1_700 and scene.flames().any(flame => flame.position == twin)
  expect scene.guess(Vector.of(twin)) is none and scene.can_guess()
}

test "a tap picks the flame that's seen there, and never one that can't be seen" (
  level: Level,
  seed: u32,
  angle: u8,
  frames: u8,
) {
  var scene = just_woken(level, seed)
  scene.steer(Vector.at_angle(F64(angle)), frames: frames)
  if scene.game.phase != :gliding { return }
  burning = scene.flames()
  looks = flames.looks_of(burning, scene.game)
  for i, flame in burning {
    var tried = copy scene
    picked = tried.guess(looks[i].place)
    if picked is some(other) {
      expect looks[burning.find(other) else panic("it's no flame of this scene")].alpha > 0.3
    } else {
      expect tried.can_guess() and tried.game.seconds == scene.game.seconds
    }

    if looks[i].alpha > 0.3 {
      // The real flame gets the benefit of the doubt, where the two overlap.
      expect picked.map(other => distance(other.position, flame.position) <= 0.12)
        else (not scene.game.hall.contains(flame.position))
    }
  }
}

// The places where the answer to the last guess shows the light bouncing.
fn bounces_shown(scene: Scene) -> List<Vector> { scene.guesses.last()?.bounces() else [] }

test "the light that's shown for a wrong guess comes from where the moving candle is" {
  var scene = just_woken(:vestibule, 1)
  scene.rest(frames: 30)
  scene.steer(Vector { y: 1.0 }, frames: 19)
  decoy = flames_inside(scene).first_where(flame => flame.phantom?.reflection.mirrors.size == 3)
    else panic("there's no such reflection")

  expect scene.guess(Vector.of(decoy.position)) == decoy and bounces_shown(scene).size == 3
  mirrors = decoy.phantom?.reflection.mirrors else panic("it's a reflection")
  expect_true_ray(scene.game.candle.position, bounces_shown(scene), mirrors, decoy.position)
}

test "a wrong guess shows a true ray through the flame's mirrors, unless it has lost its light" (
  level: Level,
  seed: u32,
  angle: u8,
  frames: u8,
) {
  var scene = just_woken(level, seed)
  scene.rest(frames: 30)
  scene.steer(Vector.at_angle(F64(angle)) * 0.9, frames: frames)
  for flame in scene.flames() {
    var tried = copy scene
    picked = tried.guess(Vector.of(flame.position)) else continue
    reflection = picked.phantom?.reflection else continue
    bounces = bounces_shown(tried)
    if bounces.is_empty() and not beam.has_ray(reflection.source, reflection.mirrors) { continue }
    expect_true_ray(reflection.source, bounces, reflection.mirrors, picked.position)
  }
}
