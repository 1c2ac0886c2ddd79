// Turns what a guest typed into words that can be compared.
import unicode
import ./sounds { Sound, sounds_of }

// `text` is exactly what was typed. `letters` leaves out capitals and the punctuation around the
// word, since nobody can whisper those.
pub data Word { text: Text, letters: Letters, sounds: List<Sound> }

type Letters = List<Char> where it.size > 0

pub fn words_of(typed: Str) -> List<Word> {
  claim are_words_of(result, typed)

  unicode.words(typed).map(word_from)
}

// These are the words that were typed: all of them, in order, and character for character.
pub spec fn are_words_of(words: [Word], typed: Str) -> Bool {
  pieces = unicode.words(typed)
  words.size == pieces.size and every i in 0..words.size { words[i].text == pieces[i] }
}

fn word_from(text: Str) -> Word {
  claim result.text == text

  spelling = spelling_of(text)
  Word { text, letters: spelling.char_list(), sounds: sounds_of(spelling) }
}

fn spelling_of(text: Str) -> Text {
  without_punctuation(unicode.nfc(unicode.lower(text)).replace("’", "'").replace("‘", "'"))
}

// Trims both ends, unless that would leave nothing.
pub fn without_punctuation(text: Str) -> Text {
  bare = unicode.trim_where(text, is_punctuation)
  if bare.is_empty() { return text }

  // A hyphen before a number is its minus sign.
  if bare[0].is_digit() and text.contains("-{bare}") { "-{bare}" } else { bare }
}

// The punctuation of every script, apart from the marks that are read aloud, as in "5%".
fn is_punctuation(mark: Char) -> Bool {
  unicode.category(mark).label.starts_with("P")
    and mark is not '#' | '%' | '&' | '@' | '§' | '‰' | '٪' | '％'
}

pub fn phrase(words: [Word]) -> Text { words.map(word => word.text).join(" ") }
