// How the table turns from one seat to another.

pub const turn_time = 900ms

// Where the table is, counted in seats, when a turn has run for `elapsed` milliseconds. It's none
// once the turn is over.
pub fn position_in_turn(from: F64, to: F64, elapsed: F64) -> F64? {
  part = elapsed / F64(turn_time.ms())
  if part >= 1.0 { return none }
  from + (to - from) * part * part * (3.0 - 2.0 * part)
}
