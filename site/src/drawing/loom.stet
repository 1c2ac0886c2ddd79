// Where things go in the drawing. A place is given by how far `along` the whisper it is, counted in
// seats, and how far `across` the band of threads, from its middle toward the last word.
import math { tau }
import /site/src/rules/weave { Seat }

pub table Layout | label: Str {
  round          | "Table"
  flat           | "Unrolled"
}

pub data Point { x: F64, y: F64 }

pub fn Point.in_path(self) -> Text { "{@x.to_fixed(1)} {@y.to_fixed(1)}" }

// The round table is centered on the origin, and the first seat is at the top.
pub const band_radius = 308.0
const band_width = 236.0

pub const flat_seat_width = 190.0
const widest_lane = 40.0

// `lanes` is the number of words in the longest version.
pub data Loom { layout: Layout, seats: Int, lanes: Int } where seats > 0 and lanes > 0

pub fn Loom.new(layout: Layout, seats: [Seat]) -> Loom {
  lanes = seats.map(seat => seat.words.size).max() else 0
  Loom { layout, seats: max(seats.size, 1), lanes: max(lanes, 1) }
}

pub fn Loom.lane_width(self) -> F64 {
  match @layout {
    :round => min(band_width / F64(@lanes), widest_lane)
    :flat => widest_lane
  }
}

// Each version is centered in the band. A `lane` that isn't whole lies between two words.
pub fn Loom.across(self, lane: F64, words: Int) -> F64 {
  (lane - F64(words - 1) / 2.0) * @lane_width()
}

// Clockwise from the first seat.
pub fn Loom.degrees(self, along: F64) -> F64 {
  match @layout {
    :round => 360.0 * along / F64(@seats)
    :flat => 0.0
  }
}

pub fn Loom.point(self, along: F64, across: F64) -> Point {
  (angle, radius) = (@degrees(along).to_radians(), band_radius - across)
  match @layout {
    :round => Point { x: radius * angle.sin(), y: -radius * angle.cos() }
    :flat => Point { x: along * flat_seat_width, y: across }
  }
}

// The length of a thread that runs straight from one seat to the next.
pub fn Loom.reach(self, across: F64) -> F64 {
  match @layout {
    :round => tau * (band_radius - across) / F64(@seats)
    :flat => flat_seat_width
  }
}

// A path along the middle of the band.
pub fn Loom.midline(self, from: F64, to: F64) -> Text {
  points = List.filled_by(91, i => @point(from + (to - from) * F64(i) / 90.0, 0.0).in_path())
  "M{points.join("L")}"
}
