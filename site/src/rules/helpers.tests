import ./party { Message, Party }
import ./scoring { Scoring }
import ./weave { Seat, weave }
import ./words { words_of_message }

pub fn seats_for(messages: [Message], scoring: Scoring = Scoring {}) -> List<Seat> {
  var party = Party()
  for message in messages { _ = party.add("", message) }
  weave(party.guests, scoring)
}

// For generated games. These run into each other in many ways.
pub type Syllable = a | an | ice | nice | mice | fine | vine | to | do | get | her | together
pub type Line = List<Syllable> where 1 <= it.size <= 4

pub fn message_of(line: Line) -> Message { line.map(it => it.name).join(" ") }

// The names of 0 to 99 in order, written apart from those in numbers.stet.
pub fn number_names() -> List<Text> {
  small = """
    zero one two three four five six seven eight nine ten eleven twelve thirteen fourteen fifteen
    sixteen seventeen eighteen nineteen
    """
  var names = small.words().list().map(name => Text(name))
  for ten in "twenty thirty forty fifty sixty seventy eighty ninety".words() {
    names.append([Text(ten)] + names[1..10].map(unit => "{ten}-{unit}"))
  }

  names
}

// The punctuation of several scripts, with a space between the marks.
pub const common_marks = """
  . , ; : ! ? ¡ ¿ … ‽ " ' “ ” „ ‘ ’ ‚ « » ‹ › ( ) [ ] \{ } - – — _ * / 。 、 ， ！ ？ 「 」 ؟ ، ।
  """

pub fn characters_where(is_wanted: fn(Char) -> Bool) -> List<Char> {
  List.filled_by(0x110000, code => code).filter_map(code => Char.of(code)).filter(is_wanted)
}

// What the beads of a message would show.
pub fn texts_of(typed: Str) -> List<Text> {
  words_of_message(typed).filter(word => not word.is_units()).map(word => word.bead_text())
}

pub fn spellings_of(typed: Str) -> List<Text> {
  words_of_message(typed).map(word => Text.from_chars(word.letters))
}
