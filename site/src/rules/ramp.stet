// Goes smoothly from 0 to 1 as `value` goes from `start` to `end`, which may be the lower.
pub fn ramp(value: F64, start: F64, end: F64) -> F64 {
  share = ((value - start) / (end - start)).clamp(0.0, 1.0)
  share * share * (3.0 - 2.0 * share)
}
