// How the table turns from one seat to another.
import /site/src/rules/party { most_guests }

pub const turn_time = 900ms

// Where the table is, counted in seats, when a turn has run for `elapsed` milliseconds. It's none
// once the turn is over.
pub fn position_in_turn(from: F64, to: F64, elapsed: F64) -> F64? {
  // It's never beyond either end, where there may be no seat, however the frames fall.
  claim if is_at_the_table(from) and is_at_the_table(to) and elapsed >= 0.0 {
    if result is some(position) { min(from, to) <= position <= max(from, to) }
  }

  part = elapsed / F64(turn_time.ms())
  if part >= 1.0 { return none }

  // Just before the end, rounding can carry it a hair too far.
  (from + (to - from) * part * part * (3.0 - 2.0 * part)).clamp(min(from, to), max(from, to))
}

spec fn is_at_the_table(position: F64) -> Bool { 0.0 <= position <= F64(most_guests) }
