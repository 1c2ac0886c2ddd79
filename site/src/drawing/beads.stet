// Each word is written on a bead, which its threads run into and out of.
import unicode
import /site/src/rules/weave { Seat }
import ./loom { Loom }

pub data Bead { across: F64, width: F64, height: F64, font_size: F64 }

pub fn Bead.new(loom: Loom, word: Str, index: Int, words: Int) -> Bead {
  across = loom.across(F64(index), words)
  ems = width_in_ems(word) + 0.8

  // A long word is written smaller, to leave some of its threads in sight.
  font_size = min(min(loom.lane_width() * 0.72, 21.0), loom.reach(across) * 0.8 / ems)
  Bead { across, width: ems * font_size, height: font_size * 1.26, font_size }
}

// It's none if there are no beads.
pub fn largest_font(loom: Loom, seats: [Seat]) -> F64? {
  fonts = seats.flat_map(seat => {
    List.filled_by(
      seat.words.size,
      i => Bead(loom, seat.words[i].text, i, seat.words.size).font_size,
    )
  })

  fonts.max()
}

// Any other character may be several times as wide as the guess below.
pub fn can_guess_width(text: Str) -> Bool {
  text.bytes.all(byte => byte is 'a'..='z' | 'A'..='Z' | '0'..='9' | ' ' | '-' | '.' | '\'')
}

// A guess, since the page's serif font differs from one device to another.
pub fn width_in_ems(text: Str) -> F64 {
  text.char_list().sum(letter => match letter {
    'i' | 'j' | 'l' | 't' | 'f' | 'r' | 'I' | '.' | ',' | '\'' | '’' | '!' | ' ' => 0.33
    'm' | 'w' => 0.8
    'M' | 'W' => 0.98
    'A'..='Z' => 0.72
    else => if unicode.char_width(letter) > 1 { 1.2 } else { 0.52 }
  })
}
