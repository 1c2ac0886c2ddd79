// Fits names into the room that they have, on the place cards and on the plate. Widths are in ems,
// which are multiples of the font's size. state/names.stet measures those that can't be guessed.
import unicode
import ./loom { Layout, flat_seat_width }

// A guess, since the page's serif font differs from one device to another.
pub fn guessed_ems(text: Str) -> F64 {
  text.char_list().sum(letter => match letter {
    'i' | 'j' | 'l' | 't' | 'f' | 'r' | 'I' | '.' | ',' | '\'' | '’' | '!' | ' ' => 0.33
    'm' | 'w' => 0.8
    'M' | 'W' => 0.98
    'A'..='Z' => 0.72
    else => if unicode.char_width(letter) > 1 { 1.2 } else { 0.52 }
  })
}

// Any other character may be several times as wide as the guess above.
pub fn can_guess_width(text: Str) -> Bool {
  text.bytes.all(byte => byte is 'a'..='z' | 'A'..='Z' | '0'..='9' | ' ' | '-' | '.' | '\'')
}

// Each guest's name is written on a place card. Its sizes are in the drawing's units.
pub data Card { width: F64, font_size: F64 }

const largest_card_font = 22.0
const card_margins = 36.0

// Any wider, and a card's corners would leave the picture as the round table turns, or it would
// touch its neighbor in the strip.
table widest_card(layout: Layout) -> F64 {
  :round => 228.0
  :flat  => flat_seat_width - 8.0
}

// A name that's too many `ems` wide for the room is written smaller.
pub fn Card.new(layout: Layout, ems: F64) -> Card {
  claim result.width <= widest_card(layout)

  (wanted, room) = (ems * largest_card_font + card_margins, widest_card(layout))
  if wanted <= room { return Card { width: wanted, font_size: largest_card_font } }
  Card { width: room, font_size: largest_card_font * room / wanted }
}

// The rest is for the plate. A scale multiplies the size that the text has in its style sheet.

// At a scale of 1, the plate holds a sentence of this many letters, where a wide one counts twice.
const letters_on_the_plate = 66.0

// A sentence with fewer letters than this isn't written any larger.
const fewest_letters = 40

// Text that wraps takes room by the square of its scale.
pub fn sentence_scale(letters: Int) -> F64 {
  (letters_on_the_plate / F64(max(letters, fewest_letters))).sqrt()
}

// A speaker's name wraps at this width, which is what the top of the dish has room for.
const speaker_line_ems = 9.5

// A name that's wider than this is written smaller, to keep its lines from growing taller.
const widest_speaker_ems = 16.0

// `line_ems` is in the scaled font, so a line is as long on the screen at any scale.
pub data Speaker { scale: F64, line_ems: F64 }

pub fn Speaker.new(name_ems: F64) -> Speaker {
  scale = (widest_speaker_ems / max(name_ems, widest_speaker_ems)).sqrt()
  Speaker { scale, line_ems: speaker_line_ems / scale }
}

// The finale's title is scaled to fill a line this long, in the plate's font. At the smallest
// scale, it wraps instead.
const title_line_ems = 10.8
const smallest_title_scale = 0.55
const largest_title_scale = 1.6

// A title that has no names, such as "A perfect whisper", is taken to be this wide.
pub const nameless_title_ems = 8.8

pub fn title_scale(ems: F64) -> F64 {
  (title_line_ems / ems).clamp(smallest_title_scale, largest_title_scale)
}

// The width of " & ".
const ampersand_ems = 1.3

// How wide some names are, with " & " between them.
pub fn ems_together(widths: [F64]) -> F64 {
  widths.sum() + ampersand_ems * F64(max(widths.size - 1, 0))
}

// The finale's title or its lead, and how wide just the names in it are.
pub data Caption { text: Text, names_ems: F64 }

// What the dish has room for. With a lead, the count of letters takes in the words around the
// names, such as "share the lead", and the limit in ems catches names of few but wide letters.
const most_ems_without_a_lead = 80.0
const most_ems_with_a_lead = 45.0
const most_letters_with_a_lead = 64

// A finale that's crowded has outgrown the dish. stage.css says what becomes of its plate.
pub fn is_crowded(title: Caption, lead: Caption?) -> Bool {
  below = lead else return title.names_ems > most_ems_without_a_lead
  title.names_ems + below.names_ems > most_ems_with_a_lead
    or title.text.char_count() + below.text.char_count() > most_letters_with_a_lead
}
