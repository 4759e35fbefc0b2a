// Judges a ray that's been traced, without tracing it again.
import ./mirror { Mirror }
import ./point { Point }
import ./vector { Vector, distance }

fn is_on_pane(place: Vector, mirror: Mirror) -> Bool {
  detour = (place - Vector.of(mirror.from)).length() + (place - Vector.of(mirror.to)).length()
  detour.is_near(distance(mirror.from, mirror.to), 0.000001)
}

// The ray leaves `source`, bounces on each of the mirrors in turn, and seems to come from `image`.
// Looking back along a ray, you see its source straight ahead, as far off as the light has come.
// That only works out if every bounce obeyed the law of reflection.
pub fn expect_true_ray(source: Point, bounces: [Vector], mirrors: [Mirror], image: Point) {
  expect bounces.size == mirrors.size
  var at = Vector.of(source), traveled = 0.0
  for i, bounce in bounces {
    expect is_on_pane(bounce, mirrors[i])
    traveled += (bounce - at).length()
    at = bounce
  }

  expect ((Vector.of(image) - at).length() - traveled).abs() < 0.000001
}
