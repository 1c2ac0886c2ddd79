// Turns what a guest typed into words that can be compared. parting.stet says what a message's
// groups and parts are.
import unicode
import ./characters { is_all_punctuation, is_silent }
import ./numbers { said_aloud }
import ./parting { grouped, parted }
import ./sounds { Sound, sounds_of }
import ./spelling { spelling_of }
import ./word_specs {
  aloud, are_said_as, are_words_of, group_aloud, join_spaces_out, on_beads, spaced_out, written_out,
}

pub data Word {
  // This word's share of what was typed. Each half of "21" has one of the digits.
  own_text: Text,

  // The next word was typed with no space between them, as after "ice-" in "ice-cream".
  runs_on: Bool,

  // These leave out capitals, invisible characters and the punctuation around the word, since
  // nobody can whisper those, and they spell out a small number.
  letters: Letters,
  sounds: Sounds,

  // It's none for any word that isn't half of a figure.
  half: Half?,
}

// "21" is two words, as "twenty-one" is. Each half knows the whole figure.
pub type Half = tens(figure: Text) | units(figure: Text)

pub fn Word.is_tens(self) -> Bool { @half is some(:tens(_)) }

pub fn Word.is_units(self) -> Bool { @half is some(:units(_)) }

// What was typed for this word, or the whole figure if it's half of one.
pub fn Word.bead_text(self) -> Text {
  match @half {
    none => @own_text
    some(:tens(figure)) | some(:units(figure)) => figure
  }
}

// Such as "???", which people type when they caught nothing.
pub fn Word.is_only_punctuation(self) -> Bool { is_all_punctuation(@own_text) }

// A message of 140 characters has nowhere near this many words, letters or sounds. `unicode`
// doesn't claim enough to prove that, so it's checked here. It's what keeps every cost from
// overflowing.
pub const longest_run = 1_000_000

pub type Words = List<Word> where it.size <= longest_run
type Letters = List<Char> where 0 < it.size <= longest_run
type Sounds = List<Sound> where it.size <= longest_run

pub fn impossible_size() -> never { panic("no message has so many parts, or an empty word") }

pub fn words_of_message(typed: Str) -> Words {
  claim are_words_of(result, typed)
  claim are_said_as(result, aloud(typed))

  groups = grouped(unicode.words(typed))
  var words = List<Word>()
  for at, group in groups {
    invariant written_out(words) == spaced_out(groups[..at].flat_map(it => it))
    invariant on_beads(words) == groups[..at].flat_map(it => parted(it))
    invariant are_said_as(words, groups[..at].flat_map(it => group_aloud(it)))

    words.append(words_of_group(group))
  }

  Words.of(words) else impossible_size()
}

fn words_of_group(group: [Str]) -> List<Word> {
  proved require group.size > 0
  claim on_beads(result) == parted(group)
  claim written_out(result) == spaced_out(group)
  claim are_said_as(result, group_aloud(group))

  parts = parted(group)
  var words = List<Word>()
  for at, part in parts {
    invariant on_beads(words) == parts[..at]
    invariant are_said_as(words, parts[..at].flat_map(it => said_aloud(spelling_of(it))))

    // Only the last part has a space after it.
    invariant written_out(words)
      == parts[..at].flat_map(it => it.bytes) + (if at < parts.size { "" } else { " " }).bytes

    words.append(words_of_part(part, runs_on: at < parts.size - 1))
  }

  proof join_spaces_out(group)
  words
}

// One word, or the two halves of a figure such as "21".
fn words_of_part(part: Str, runs_on: Bool) -> List<Word> {
  claim on_beads(result) == [Text(part)]
  claim are_said_as(result, said_aloud(spelling_of(part)))
  claim written_out(result) == part.bytes + (if runs_on { "" } else { " " }).bytes

  names = said_aloud(spelling_of(part))
  [tens, units] = names else return [spelled_word(part, runs_on, names[0], none)]
  first_digit = part.first_bytes(unicode.split_prefix_where(part, is_silent).0.size + 1)
  [
    spelled_word(first_digit, true, tens, some(:tens(part))),
    spelled_word(part[first_digit.size..], runs_on, units, some(:units(part))),
  ]
}

fn spelled_word(own_text: Str, runs_on: Bool, spelling: Str, half: Half?) -> Word {
  claim result.own_text == own_text and result.runs_on == runs_on and result.half == half

  Word {
    own_text,
    runs_on,
    letters: Letters.of(spelling.char_list()) else impossible_size(),
    sounds: Sounds.of(sounds_of(spelling)) else impossible_size(),
    half,
  }
}
