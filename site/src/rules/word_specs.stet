// What it means for words to be those of a message, in the claims of words.stet. Nothing here runs.
import unicode
import ./numbers { said_aloud }
import ./parting { grouped, parted }
import ./sounds { sounds_of }
import ./spelling { spelling_of }
import ./words { Word }

// These are the words that were typed: all of them, in order, and character for character.
pub spec fn are_words_of(words: [Word], typed: Str) -> Bool {
  pieces = unicode.words(typed)
  written_out(words) == spaced_out(pieces)
    and on_beads(words) == grouped(pieces).flat_map(group => parted(group))
}

// The spellings of what was typed, with each small number and lone "&" as it's said.
pub spec fn aloud(typed: Str) -> [Text] {
  grouped(unicode.words(typed)).flat_map(group => group_aloud(group))
}

pub spec fn group_aloud(group: [Str]) -> [Text] {
  parted(group).flat_map(part => said_aloud(spelling_of(part)))
}

// The words have just the letters and sounds of these spellings.
pub spec fn are_said_as(words: [Word], spellings: [Text]) -> Bool {
  words.map(word => word.letters) == spellings.map(it => it.char_list())
    and words.map(word => word.sounds) == spellings.map(it => sounds_of(it))
}

pub spec fn on_beads(words: [Word]) -> [Text] {
  words.flat_map(word => match word.half {
    none => [word.own_text]
    some(:tens(figure)) => [figure]
    some(:units(_)) => []
  })
}

pub spec fn written_out(words: [Word]) -> [u8] {
  words.flat_map(word => if word.runs_on {
    word.own_text.bytes
  } else {
    word.own_text.bytes + [' ']
  })
}

pub spec fn spaced_out(pieces: [Str]) -> [u8] { pieces.flat_map(piece => piece.bytes + [' ']) }

pub proof fn join_spaces_out(pieces: [Str]) {
  require pieces.size > 0
  claim pieces.join(" ").bytes + [' '] == spaced_out(pieces)

  if pieces.size > 1 { join_spaces_out(pieces[..pieces.size - 1]) }
}
