// Writes words out again, for the page to show.
import ./spelling { without_punctuation }
import ./word_specs { written_out }
import ./words { Word }

pub fn in_sentence(word: Word) -> Text {
  claim result.bytes == written_out([word])

  if word.runs_on { word.own_text } else { "{word.own_text} " }
}

pub fn phrase(words: [Word]) -> Text {
  words.map(word => in_sentence(word)).join("").trim_suffix(" ")
}

// One side of a change. If that has only half of a figure, it says which, as in "21 (one)".
pub fn quoted(words: [Word]) -> Text {
  last = words.last() else return ""

  // Either half of a figure is written as all of it. So that it's written once, the tens are left
  // out wherever the units follow them, which is anywhere but at the end.
  written = words[..words.size - 1].filter(word => not word.is_tens()) + [last]
  typed = without_punctuation(phrase(written.map(it => Word { ..it, own_text: it.bead_text() })))
  cuts_a_figure = words[0].is_units() or last.is_tens()
  if not cuts_a_figure { return typed }
  "{typed} ({words.map(word => Text.from_chars(word.letters)).join(" ")})"
}
