// What it costs to hear some words as others. The page shows these prices, and lets people set
// them.
import ./distance { distance }
import ./words { Word }

pub const highest_price = 9

pub type Price = Int where 1 <= it <= highest_price

pub data Scoring { letter: Price = 1, sound: Price = 2, gap: Price = 4, stray: Price = 3 }

// What there is to pay for, with a count for each price.
pub data Bill {
  letters: Int = 0,  // Letters that were swapped, added or dropped.
  sounds: Int = 0,   // Steps between the sounds.
  gaps: Int = 0,     // Gaps between words that opened or closed.
  strays: Int = 0,   // The letters of a word that vanished, or came from nowhere.
}

pub fn bill(said: [Word], heard: [Word]) -> Bill {
  if is_same_word(said, heard) { return Bill {} }
  (said_letters, heard_letters) = (letters_in(said), letters_in(heard))
  if said.is_empty() or heard.is_empty() {
    return Bill { strays: said_letters.size + heard_letters.size }
  }

  Bill {
    letters: distance(:eye, said_letters, heard_letters),
    sounds: distance(:ear, sounds_in(said), sounds_in(heard)),
    gaps: (said.size - 1) + (heard.size - 1),
  }
}

pub fn Scoring.cost(self, said: [Word], heard: [Word]) -> Int {
  claim result >= 0

  // Nothing is free but a word that stays as it was.
  claim if said.size + heard.size > 0 { (result == 0) == is_same_word(said, heard) }

  Bill { letters, sounds, gaps, strays } = bill(said, heard)
  letters * @letter + sounds * @sound + gaps * @gap + strays * @stray
}

pub fn is_same_word(said: [Word], heard: [Word]) -> Bool {
  said.size == 1 and heard.size == 1 and said[0].letters == heard[0].letters
}

pub fn letters_in(words: [Word]) -> List<Char> { words.flat_map(word => word.letters) }

pub fn sounds_in(words: [Word]) -> List<Char> { words.flat_map(word => word.sounds) }
