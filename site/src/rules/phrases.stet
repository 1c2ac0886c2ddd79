// Writes words out again, for the page to show.
import ./spelling { without_punctuation }
import ./word_specs { written_out }
import ./words { Word }

pub fn in_sentence(word: Word) -> Text {
  claim result.bytes == written_out([word])

  if word.runs_on { word.text } else { "{word.text} " }
}

pub fn phrase(words: [Word]) -> Text {
  words.map(word => in_sentence(word)).join("").trim_suffix(" ")
}

// One side of a change. If that has only half of a figure, it says which, as in "21 (one)".
pub fn quoted(words: [Word]) -> Text {
  last = words.last() else return ""
  shown = words[..words.size - 1].filter(word => word.part is not :tens(_)) + [last]
  typed = without_punctuation(phrase(shown.map(word => Word { ..word, text: word.as_typed() })))
  if words[0].part is not :units(_) and last.part is not :tens(_) { return typed }
  "{typed} ({words.map(word => Text.from_chars(word.letters)).join(" ")})"
}
