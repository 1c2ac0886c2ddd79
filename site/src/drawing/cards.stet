// Each guest's name is written on a place card.
import ./loom { Layout, flat_seat_width }

pub data Card { width: F64, font_size: F64 }

const largest_font = 22.0
const margins = 36.0

// Any wider, and a card's corners would leave the picture as the round table turns, or it would
// touch its neighbor in the strip.
table widest_card(layout: Layout) -> F64 {
  :round => 228.0
  :flat  => flat_seat_width - 8.0
}

// A name that's too many `ems` wide for the room is written smaller.
pub fn Card.new(layout: Layout, ems: F64) -> Card {
  claim result.width <= widest_card(layout)

  (wanted, room) = (ems * largest_font + margins, widest_card(layout))
  if wanted <= room { return Card { width: wanted, font_size: largest_font } }
  Card { width: room, font_size: largest_font * room / wanted }
}
