// Everywhere that the candle has been.
import ./mirror { Mirror, is_clear }
import ./point { Point, squared_distance, tile }
import ./vector { distance }

// Steps that are shorter than this are run together, so that a long game's trail stays small.
const shortest_step = tile / 10

// `is_blind` says that the candle got here in the dark, and not by being steered.
pub data Step { at: Point, is_blind: Bool = false }

pub type Trail { pub readonly steps: List<Step> }
  claim @steps.size >= 1

pub fn Trail.new(start: Point) -> Trail { Trail { steps: [Step { at: start }] } }

pub fn Trail.end(self) -> Point {
  claim @steps.last()?.at == result

  @steps[@steps.size - 1].at
}

// The trail begins at `start`, and the candle touches no glass anywhere along it.
pub spec fn Trail.is_open_from(self, start: Point, mirrors: [Mirror]) -> Bool {
  @steps[0].at == start
    and every i in 1..@steps.size { is_clear(mirrors, @steps[i - 1].at, @steps[i].at) }
}

pub fn Trail.add(edit self, step: Step, mirrors: [Mirror]) {
  proved require step.at == @end() or is_clear(mirrors, @end(), step.at)
  claim @end() == step.at
  claim if (old self).is_open_from(old @steps[0].at, mirrors) {
    @is_open_from(old @steps[0].at, mirrors)
  }

  // The past is never redrawn, except to stretch a last leg that's then under a tenth of a tile.
  spec past = old @steps[..@steps.size - 1]
  claim @steps == old @steps
    or @steps == old @steps + [step]
    or (@steps == past + [step]
      and past.size > 0
      and 100 * squared_distance(past[past.size - 1].at, step.at) <= tile * tile)

  if step.at == @end() { return }
  last = @steps.size - 1
  if last > 0 and @steps[last].is_blind == step.is_blind {
    before = @steps[last - 1].at
    if before.is_within(shortest_step, step.at) and is_clear(mirrors, before, step.at) {
      @steps[last] = step
      return
    }
  }

  @steps.push(step)
}

// How many tiles the candle has been steered.
pub fn Trail.length(self) -> F64 {
  var tiles = 0.0
  for i in 1..@steps.size {
    if not @steps[i].is_blind { tiles += distance(@steps[i - 1].at, @steps[i].at) }
  }

  tiles
}

test "small steps are run together, and blind ones aren't counted as steered" {
  var trail = Trail(Point {})
  for x in 1..=100 { trail.add(Step { at: Point { x: x * 200 } }, []) }
  trail.add(Step { at: Point { x: 20_000, y: 5_000 }, is_blind: true }, [])
  expect trail.steps.size == 22
  expect trail.length().is_near(2.0, 0.000001)
}
