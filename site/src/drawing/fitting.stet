// Fits names into the room that they have, on the place cards and on the plate. Widths are in ems,
// which are multiples of the font's size. state/names.stet measures those that can't be guessed.
import unicode
import ./loom { Layout, flat_seat_width }

// A guess, since the page's serif font differs from one device to another.
pub fn guessed_ems(text: Str) -> F64 {
  text.char_list().sum(letter => match letter {
    'i' | 'j' | 'l' | 't' | 'f' | 'r' | 'I' | '.' | ',' | '\'' | '’' | '!' | ' ' => 0.33
    'm' | 'w' => 0.8
    'M' | 'W' => 0.98
    'A'..='Z' => 0.72
    else => if unicode.char_width(letter) > 1 { 1.2 } else { 0.52 }
  })
}

// Any other character may be several times as wide as the guess above.
pub fn can_guess_width(text: Str) -> Bool {
  text.bytes.all(byte => byte is 'a'..='z' | 'A'..='Z' | '0'..='9' | ' ' | '-' | '.' | '\'')
}

// Each guest's name is written on a place card. Its sizes are in the drawing's units.
pub data Card { width: F64, font_size: F64 }

const largest_card_font = 22.0
const card_margins = 36.0

// Any wider, and a card's corners would leave the picture as the round table turns, or it would
// touch its neighbor in the strip.
table widest_card(layout: Layout) -> F64 {
  :round => 228.0
  :flat  => flat_seat_width - 8.0
}

// A name that's too many `ems` wide for the room is written smaller.
pub fn Card.new(layout: Layout, ems: F64) -> Card {
  claim result.width <= widest_card(layout)

  (wanted, room) = (ems * largest_card_font + card_margins, widest_card(layout))
  if wanted <= room { return Card { width: wanted, font_size: largest_card_font } }
  Card { width: room, font_size: largest_card_font * room / wanted }
}
