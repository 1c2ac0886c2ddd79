// Turns what a guest typed into words that can be compared.
import unicode
import ./sounds { Sound, sounds_of }

// `text` is exactly what was typed. `letters` leaves out capitals and the punctuation around the
// word, since nobody can whisper those.
pub data Word { text: Text, letters: Letters, sounds: List<Sound> }

type Letters = List<Char> where it.size > 0

const punctuation = ".,;:!?¡¿…\"'“”„«»()[]—–。、！？".char_list()

pub fn words_of(typed: Str) -> List<Word> {
  claim are_words_of(result, typed)

  unicode.words(typed).map(word_from)
}

// These are the words that were typed: all of them, in order, and character for character.
pub spec fn are_words_of(words: [Word], typed: Str) -> Bool {
  pieces = unicode.words(typed)
  words.size == pieces.size and every i in 0..words.size { words[i].text == pieces[i] }
}

fn word_from(text: Str) -> Word {
  claim result.text == text

  spelling = spelling_of(text)
  Word { text, letters: spelling.char_list(), sounds: sounds_of(spelling) }
}

fn spelling_of(text: Str) -> Text {
  without_punctuation(unicode.nfc(unicode.lower(text)).replace("’", "'").replace("‘", "'"))
}

// Trims both ends, unless that would leave nothing.
pub fn without_punctuation(text: Str) -> Text {
  bare = unicode.trim_where(text, letter => punctuation.has(letter))
  if bare.is_empty() { text } else { bare }
}

pub fn phrase(words: [Word]) -> Text { words.map(word => word.text).join(" ") }
