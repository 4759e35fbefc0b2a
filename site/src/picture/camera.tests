import test_tabs { css }
import ../chalker { drag }
import ../visitor { Visitor }

with test_tabs

// Whether all four walls and both doors show, with the hall as large as fits the canvas that way
// up. It's worked out without a Camera, so as not to share its mistakes.
fn sees_whole_hall(visitor: Visitor, is_exit_on_top: Bool) -> Bool {
  (box, hall) = (visitor.tab.bounding_box(css("canvas")), visitor.twin.game.hall)
  (long, short) = (F64(hall.level.columns), F64(hall.level.rows))
  (along, across) = if is_exit_on_top { (box.height, box.width) } else { (box.width, box.height) }
  scale = min(along / (long + 1.1), across / (short + 1.1))

  // Each has a place, and how green it has to be. The doors are brighter than the walls.
  var marks: List<(F64, F64, Int)> = [
    (0.0, Vector.of(hall.entrance).y + 0.2, 110),
    (long, Vector.of(hall.exit()).y + 0.2, 130),
  ]
  for share in [0.02, 0.35, 0.65, 0.98] {
    marks += [(long * share, 0.0, 30), (long * share, short, 30)]
    marks += [(0.0, short * share, 30), (long, short * share, 30)]
  }

  marks.all(((x, y, green)) => {
    (forward, aside) = ((x - long / 2.0) * scale, (y - short / 2.0) * scale)
    (right, down) = if is_exit_on_top { (aside, -forward) } else { (forward, aside) }
    [0.0, -0.5, 0.5].any(slip => {
      visitor.tab.color_at(
        css("canvas"),
        box.width / 2.0 + right + slip,
        box.height / 2.0 + down + slip,
      ).g > green
    })
  })
}

fn side_of_exit(visitor: Visitor) -> Text {
  match (
    sees_whole_hall(visitor, is_exit_on_top: true),
    sees_whole_hall(visitor, is_exit_on_top: false),
  ) {
    (true, false) => "top"
    (false, true) => "right"
    else => "unclear"
  }
}

fn side_of_exit_at(edit visitor: Visitor, width: Int, height: Int) -> Text {
  visitor.tab.resize(width, height, pixel_ratio: if width < 700 { 2.0 } else { 1.0 })
  visitor.hold([])
  side_of_exit(visitor)
}

fn make_practice(visitor: Visitor) {
  name = visitor.twin.game.hall.level.name
  visitor.tab.store(
    :local,
    "which-flame.seen",
    `{"halls":[{"level":"NAME","seed":1}]}`.replace("NAME", name),
  )
}

fn chalk_a_line(visitor: Visitor) {
  visitor.tab.press("c")
  drag(visitor, (1.0, 1.0), (4.0, 1.0))
  visitor.tab.press("c")
}

test "the plan has its exit at the top on a short phone, and on the right on a wide screen" {
  set_time_limit(5m)
  (width, height) = each((375, 667), (360, 640), (390, 664), (1280, 800))
  side = if width == 1280 { "right" } else { "top" }
  var visitor = Visitor(is_on_phone: width < 1280)
  if width == 360 { chalk_a_line(visitor) }
  if width == 390 { make_practice(visitor) }
  visitor.tab.resize(width, height)
  visitor.hold([])
  expect side_of_exit(visitor) == side
  visitor.finish()
  visitor.hold([])
  expect visitor.tab.texts(css("h2")) == ["You found the way out"] and side_of_exit(visitor) == side
  visitor.hold([], frames: 50)
  expect side_of_exit(visitor) == side
}
