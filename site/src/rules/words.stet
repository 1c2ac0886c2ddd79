// Turns what a guest typed into words that can be compared.
import unicode
import ./characters { is_all_punctuation, is_silent }
import ./numbers { said_aloud }
import ./parting { grouped, parted }
import ./sounds { Sound, sounds_of }
import ./spelling { spelling_of }
import ./word_specs {
  aloud, are_said_as, are_words_of, group_aloud, join_spaces_out, on_beads, spaced_out, written_out,
}

// `text` is exactly what was typed. `letters` leaves out capitals, invisible characters and the
// punctuation around the word, since nobody can whisper those, and it spells out a small number. A
// word `runs_on` if the next was typed with no space between them, as "ice-" does in "ice-cream".
pub data Word { text: Text, runs_on: Bool, letters: Letters, sounds: Sounds, part: Part }

// "21" is two words, as "twenty-one" is. Each has one of the digits as its text, and knows the
// whole figure, since that's what a bead shows.
pub type Part = whole | tens(figure: Text) | units(figure: Text)

pub fn Word.as_typed(self) -> Text {
  match @part {
    :whole => @text
    :tens(figure) | :units(figure) => figure
  }
}

// A message of 140 characters has nowhere near this many words, letters or sounds. `unicode`
// doesn't claim enough to prove that, so it's checked here. It's what keeps every cost from
// overflowing.
pub const longest_run = 1_000_000

pub type Words = List<Word> where it.size <= longest_run
type Letters = List<Char> where 0 < it.size <= longest_run
type Sounds = List<Sound> where it.size <= longest_run

pub fn impossible_size() -> never { panic("no message has so many parts, or an empty word") }

pub fn words_of(typed: Str) -> Words {
  claim are_words_of(result, typed)
  claim are_said_as(result, aloud(typed))

  groups = grouped(unicode.words(typed))
  var words = List<Word>()
  for at, group in groups {
    invariant written_out(words) == spaced_out(groups[..at].flat_map(it => it))
    invariant on_beads(words) == groups[..at].flat_map(it => parted(it))
    invariant are_said_as(words, groups[..at].flat_map(it => group_aloud(it)))

    words.append(words_in(group))
  }

  Words.of(words) else impossible_size()
}

fn words_in(group: [Str]) -> List<Word> {
  proved require group.size > 0
  claim on_beads(result) == parted(group)
  claim written_out(result) == spaced_out(group)
  claim are_said_as(result, group_aloud(group))

  parts = parted(group)
  var words = List<Word>()
  for at, part in parts {
    invariant on_beads(words) == parts[..at]
    invariant are_said_as(words, parts[..at].flat_map(it => said_aloud(spelling_of(it))))

    // Only the last part has a space after it.
    invariant written_out(words)
      == parts[..at].flat_map(it => it.bytes) + (if at < parts.size { "" } else { " " }).bytes

    words.append(words_from(part, runs_on: at < parts.size - 1))
  }

  proof join_spaces_out(group)
  words
}

fn words_from(text: Str, runs_on: Bool) -> List<Word> {
  claim on_beads(result) == [Text(text)]
  claim are_said_as(result, said_aloud(spelling_of(text)))
  claim written_out(result) == text.bytes + (if runs_on { "" } else { " " }).bytes

  names = said_aloud(spelling_of(text))
  [tens, units] = names else return [word_from(text, runs_on, names[0], :whole)]
  first_digit = text.first_bytes(unicode.split_prefix_where(text, is_silent).0.size + 1)
  [
    word_from(first_digit, true, tens, :tens(text)),
    word_from(text[first_digit.size..], runs_on, units, :units(text)),
  ]
}

fn word_from(text: Str, runs_on: Bool, spelling: Str, part: Part) -> Word {
  claim result.text == text and result.runs_on == runs_on and result.part == part

  Word {
    text,
    runs_on,
    letters: Letters.of(spelling.char_list()) else impossible_size(),
    sounds: Sounds.of(sounds_of(spelling)) else impossible_size(),
    part,
  }
}

// Such as "???", which people type when they caught nothing.
pub fn Word.is_only_punctuation(self) -> Bool { is_all_punctuation(@text) }
