// Tells which characters can be seen, and which of those can be whispered.
import unicode

// The punctuation of every script, apart from the marks that are read aloud, as in "5%".
pub fn is_punctuation(mark: Char) -> Bool {
  unicode.category(mark).label.starts_with("P")
    and mark is not '#' | '%' | '&' | '@' | '§' | '‰' | '٪' | '％'
}

// Unicode calls these marks punctuation, but the selector after each makes it an emoji.
const emoji_marks: List<Text> = ["‼\u{fe0f}", "⁉\u{fe0f}", "〰\u{fe0f}", "〽\u{fe0f}"]

pub fn is_all_punctuation(text: Str) -> Bool {
  not is_spoken(text) and not emoji_marks.any(emoji => text.contains(emoji))
}

// Keyboards and pastes slip these in. Tags are kept, since they tell one flag from another.
pub fn is_invisible(letter: Char) -> Bool {
  unicode.is_default_ignorable(letter) and letter is not '\u{e0020}'..='\u{e007f}'
}

pub fn has_words(typed: Str) -> Bool {
  typed.char_list().any(letter => not letter.is_space() and not is_invisible(letter))
}

pub fn visible(text: Str) -> Text {
  var seen = ""
  for letter in text.chars {
    if not is_invisible(letter) { seen.push_char(letter) }
  }

  seen
}

pub fn is_spoken(piece: Str) -> Bool { not piece.char_list().all(is_silent) }

pub fn is_silent(letter: Char) -> Bool {
  is_punctuation(letter) or is_invisible(letter) or letter == ' '
}

// It begins with a digit of any script, or with a currency's sign.
pub fn is_number(word: Str) -> Bool {
  first_of(word) is some(first) and unicode.category(first).label is "Nd" | "No" | "Sc"
}

pub fn first_of(take text: Str) -> Char? { text.next_char() }

pub fn last_of(take text: Str) -> Char? { text.next_back() }
