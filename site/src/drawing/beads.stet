// Each word is written on a bead, which its threads run into and out of.
import /site/src/rules/weave { Seat }
import /site/src/rules/words { Word }
import ./dye { gold }
import ./fitting { guessed_ems }
import ./loom { Loom }

// It lies over the lanes of the words from `first` to `last`, which are two for a figure such as
// "21".
pub data Bead {
  text: Text,
  first: Int,
  last: Int,
  across: F64,
  width: F64,
  height: F64,
  font_size: F64,
}

pub fn Bead.new(loom: Loom, text: Str, first: Int, last: Int, words: Int) -> Bead {
  across = loom.across(F64(first + last) / 2.0, words)
  ems = guessed_ems(text) + 0.8

  // A long word is written smaller, to leave some of its threads in sight.
  font_size = min(min(loom.lane_width() * 0.72, 21.0), loom.reach(across) * 0.8 / ems)
  height = font_size * line_height + F64(last - first) * loom.lane_width()
  Bead { text, first, last, across, width: ems * font_size, height, font_size }
}

pub const line_height = 1.26

pub fn beads_for(loom: Loom, words: [Word]) -> List<Bead> {
  var beads = List<Bead>()
  for at, word in words {
    if word.is_units() { continue }
    last = if word.is_tens() { at + 1 } else { at }
    beads.push(Bead(loom, word.bead_text(), at, last, words.size))
  }

  beads
}

// `hues` are those of the seat's words. A figure is only gold if all of it is.
pub fn Bead.hue(self, hues: [Int]) -> Int {
  if hues[@last] == gold { hues[@first] } else { hues[@last] }
}

// It's none if there are no beads.
pub fn largest_font(loom: Loom, seats: [Seat]) -> F64? {
  seats.flat_map(seat => beads_for(loom, seat.words)).map(bead => bead.font_size).max()
}
