import unicode
import ./changes { blame }
import ./helpers { Line, Syllable, message_of, number_names, seats_for }
import ./party { Message }

test "each version is aligned with the one before, and not with the first" {
  seats = seats_for(["cat", "bat", "bat", "cat"])
  expect seats.map(seat => blame(seat.changes)) == [0, 5, 0, 5]
}

test "a guest who hasn't typed is passed by" {
  seats = seats_for(["", "cat", " ", "cat"])
  expect seats.map(seat => (seat.guest.id, blame(seat.changes))) == [(2, 0), (4, 0)]
}

expect seats_for(["cat", "\u{200b}", "cat"]).size == 2

test "the crown is for inventing, and not for forgetting" {
  expect crowned(seats_for(["the enormous cat", "the cat", "the bat"])) == [2]
  expect crowned(seats_for(["the enormous cat", "the cat"])).is_empty()
}

test "forgetting wins nothing, even where it's cheapest to show it as a mishearing" {
  expect crowned(seats_for(["we went to two parties", "we went to parties"])).is_empty()
  expect crowned(seats_for(["I know no one", "I no one"])).is_empty()
}

test "a lost word isn't invention, even where it's cheapest to join it to its neighbor" {
  messages: List<Message> = ["the enormous cat sat", "the cat mat", "the dog mat"]
  seats = seats_for(messages, scoring: Scoring { stray: 6 })
  expect seats[1].changes.any(change => change.fate == :joined)
  expect invention(seats[1].changes) == 5 and crowned(seats) == [2]
}

test "a change, a split, a join and a new word can each win the crown from a greater loss" {
  heard = each("on to bats", "on to cat s", "onto cats", "on to cats now")
  expect crowned(seats_for(["enormous on to cats", "on to cats", heard])) == [2]
}

test "several small inventions add up, and beat one that's larger than each" {
  seats = seats_for(["cat sat", "bat mat", "bat mat now"])
  expect seats.map(seat => invention(seat.changes)) == [0, 10, 9] and crowned(seats) == [1]
}

expect crowned(seats_for(["cat", "bat", "bat", "cat"])) == [1, 3]
expect crowned(seats_for(["cat", "cat"])).is_empty()
expect crowned(seats_for(["cat"])).is_empty()
expect crowned([]).is_empty()

// A word of letters, which may end in one of any script, and whether a hyphen comes before it.
data Typed { syllable: Syllable, ending: Char?, is_hyphenated: Bool }
type Version = List<Typed> where 2 <= it.size <= 5
type Versions = List<Version> where 2 <= it.size <= 4

fn typed_out(version: Version, hyphen: Str) -> Message {
  var message = ""
  for at, word in version {
    if at > 0 {
      message.add(if word.is_hyphenated { hyphen } else { " " })
    }

    message.add(word.syllable.name)
    if word.ending is some(ending) and unicode.is_letter(ending) { message.push_char(ending) }
  }

  message
}

test "hyphens in place of spaces change nobody's blame or invention" (
  versions: Versions,
  scoring: Scoring,
) {
  figures = [" ", "-", "\u{2010}", "\u{2011}"].map(hyphen => {
    seats = seats_for(versions.map(version => typed_out(version, hyphen)), scoring: scoring)
    seats.map(seat => (blame(seat.changes), invention(seat.changes)))
  })

  expect figures.all(it => it == figures[0])
}

test "every number from 0 to 99 goes to its name and back with no change" {
  number = each(0..100)
  name = number_names()[number]
  forms = ["{number}", name, "({number})", name.replace("-", " ").upper_ascii(), "{number}!"]
  seats = seats_for(forms.map(form => Message("buy {form} eggs")))
  expect seats.all(seat => seat.changes.all(change => change.fate == :kept))
}

type Small = Int where 0 <= it <= 99
type Saying = word(Syllable) | number(Small, in_figures: Bool) | conjunction(is_sign: Bool)
type Retelling = List<Saying> where 1 <= it.size <= 5
type Retellings = List<Retelling> where 2 <= it.size <= 4

fn written(retelling: Retelling, is_spelled_out: Bool) -> Message {
  words = retelling.map(saying => match saying {
    :word(syllable) => Text(syllable.name)
    :number(n, in_figures) => if in_figures and not is_spelled_out {
      "{n}"
    } else {
      number_names()[n]
    }
    :conjunction(is_sign) => if is_sign and not is_spelled_out { "&" } else { "and" }
  })

  Message(words.join(" "))
}

test "how numbers are written changes no thread, cost or crown" (
  retellings: Retellings,
  scoring: Scoring,
) {
  [mixed, spelled] = [false, true].map(is_spelled_out => {
    seats = seats_for(retellings.map(it => written(it, is_spelled_out)), scoring: scoring)
    threads = seats.map(seat => seat.changes.map(it => (it.link, it.fate, it.cost)))
    (threads, seats.map(seat => invention(seat.changes)), crowned(seats))
  }) else panic("there are two ways")

  expect mixed == spelled
}

// The punctuation of several scripts, and what can't be seen between its marks.
const marks = "?!.,-_*/'\"():…—¿«»‼？。、؟،־। \u{a0}\u{200b}\u{200f}".char_list()

// None of these is punctuation.
const others: List<Text> = [
  "x", "7", "猫", "ש", "&", "%", "#", "@", "+", "$", "🐙", "❓", "⁉\u{fe0f}", "‼\u{fe0f}",
  "〰\u{fe0f}", "〽\u{fe0f}", "*\u{fe0f}\u{20e3}",
]

type Picks = List<u8> where it.size <= 6

fn marks_of(picks: Picks) -> Text {
  Text.from_chars(picks.map(it => marks[Int(it) % marks.size]))
}

test "a message of any marks has no invention, and one with anything else among them has some" (
  said: Line,
  before: Picks,
  after: Picks,
  scoring: Scoring,
) {
  for middle in [Text("?")] + others {
    heard = Message("{marks_of(before)}{middle}{marks_of(after)}")
    seats = seats_for([message_of(said), heard], scoring: scoring)
    expect blame(seats[1].changes) > 0
    expect (invention(seats[1].changes) == 0) == (middle == "?")
    expect crowned(seats).is_empty() == (middle == "?")
  }
}

test "a full table of the longest messages is woven" {
  (said, heard, cost) = each(
    ("a ".repeat(70), "b ".repeat(70), 70 * 5),
    ("ab".repeat(70), "op".repeat(70), 140 * 3),
    ("77 ".repeat(46) + "77", "78 ".repeat(46) + "78", 47 * (5 + 9 * 2)),
    ("🐙".repeat(140), "🦇".repeat(140), 140 + 4),
  )
  seats = seats_for(List.filled_by(12, at => Message(if at % 2 == 0 { said } else { heard })))
  expect seats[1..].all(seat => blame(seat.changes) == cost) and crowned(seats).size == 11
}
