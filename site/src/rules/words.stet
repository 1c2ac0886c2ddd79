// Turns what a guest typed into words that can be compared.
import unicode
import ./sounds { Sound, sounds_of }

// `text` is exactly what was typed. `letters` leaves out capitals, invisible characters and the
// punctuation around the word, since nobody can whisper those.
pub data Word { text: Text, letters: Letters, sounds: Sounds }

// A message of 140 characters has nowhere near this many words, letters or sounds. `unicode`
// doesn't claim enough to prove that, so it's checked here. It's what keeps every cost from
// overflowing.
pub const longest_run = 1_000_000

pub type Words = List<Word> where it.size <= longest_run
type Letters = List<Char> where 0 < it.size <= longest_run
type Sounds = List<Sound> where it.size <= longest_run

pub fn impossible_size() -> never { panic("no message has so many parts, or an empty word") }

pub fn words_of(typed: Str) -> Words {
  claim are_words_of(result, typed)

  groups = grouped(unicode.words(typed))
  Words.of(groups.map(group => word_from(group.join(" ")))) else impossible_size()
}

// These are the words that were typed: all of them, in order, and character for character.
pub spec fn are_words_of(words: [Word], typed: Str) -> Bool {
  groups = grouped(unicode.words(typed))
  words.size == groups.size and every i in 0..words.size { words[i].text == groups[i].join(" ") }
}

// Punctuation that stands alone, as in "quoi ?", goes with the word before it, or else the first.
fn grouped(pieces: [Str]) -> List<List<Str>> {
  claim result.flat_map(group => group) == pieces
  claim if pieces.any(is_spoken) {
    every group in result { group.count(is_spoken) == 1 }
  }

  var groups = List<List<Str>>(), group = List<Str>()
  for piece in pieces {
    if is_spoken(piece) and group.any(is_spoken) { groups.push(replace(edit group, [])) }
    group.push(piece)
  }

  if not group.is_empty() { groups.push(group) }
  groups
}

fn is_spoken(piece: Str) -> Bool { not piece.char_list().all(is_silent) }

fn is_silent(letter: Char) -> Bool {
  is_punctuation(letter) or is_invisible(letter) or letter == ' '
}

fn word_from(text: Str) -> Word {
  claim result.text == text

  spelling = spelling_of(text)
  Word {
    text,
    letters: Letters.of(spelling.char_list()) else impossible_size(),
    sounds: Sounds.of(sounds_of(spelling)) else impossible_size(),
  }
}

fn spelling_of(text: Str) -> Text {
  var seen = ""
  for letter in text.chars {
    if not is_invisible(letter) { seen.push_char(letter) }
  }

  if seen.is_empty() { return text }

  // In lower case, İ is an i with a second dot.
  lowered = unicode.lower(seen).replace("i\u{307}", "i")
  without_punctuation(unicode.nfc(lowered).replace("’", "'").replace("‘", "'").replace("−", "-"))
}

// Keyboards and pastes slip these in. Tags are kept, since they tell one flag from another.
fn is_invisible(letter: Char) -> Bool {
  unicode.is_default_ignorable(letter) and letter is not '\u{e0020}'..='\u{e007f}'
}

pub fn has_words(typed: Str) -> Bool {
  typed.char_list().any(letter => not letter.is_space() and not is_invisible(letter))
}

// Trims both ends, unless that would leave nothing.
pub fn without_punctuation(text: Str) -> Text {
  bare = unicode.trim_where(text, is_silent)
  if bare.is_empty() { return text }
  if not is_number(bare) { return bare }

  // A number keeps its point and its minus sign, but two of either are an ellipsis or a dash.
  lead = unicode.split_prefix_where(text, is_silent).0.replace("–", "-")
  point = if lead.ends_with(".") and not lead.ends_with("..") { "." } else { "" }
  sign = if lead.ends_with("-{point}") and not lead.ends_with("--{point}") { "-" } else { "" }
  "{sign}{point}{bare}"
}

// It begins with a digit of any script, or with a currency's sign.
fn is_number(word: Str) -> Bool {
  word.char_list().first() is some(first) and unicode.category(first).label is "Nd" | "No" | "Sc"
}

// The punctuation of every script, apart from the marks that are read aloud, as in "5%".
fn is_punctuation(mark: Char) -> Bool {
  unicode.category(mark).label.starts_with("P")
    and mark is not '#' | '%' | '&' | '@' | '§' | '‰' | '٪' | '％'
}

pub fn phrase(words: [Word]) -> Text { words.map(word => word.text).join(" ") }
