// What it costs to hear some words as others. The page shows these prices, and lets people set
// them.
import ./distance { distance, fewest_steps }
import ./words { Word, longest_run }

pub const highest_price = 9

// No one change costs more. This is loose, since it's only for ruling out overflow.
pub const highest_cost = 300 * longest_run

pub type Price = Int where 1 <= it <= highest_price

pub data Scoring { letter: Price = 1, sound: Price = 2, gap: Price = 4, stray: Price = 3 }

// The Scoring tab, sentence by sentence. The claims about costs are all made in terms of this, so
// it mustn't call the code below.
pub spec fn displayed_cost(scoring: Scoring, said: [Word], heard: [Word]) -> Int {
  letters_misheard(said, heard) * scoring.letter
    + sound_steps(said, heard) * scoring.sound
    + gaps_moved(said, heard) * scoring.gap
    + stray_letters(said, heard) * scoring.stray
}

// "A word that survives is free."
pub spec fn survives(said: [Word], heard: [Word]) -> Bool {
  said is [word] and heard is [echo] and word.letters == echo.letters
}

spec fn is_misheard(said: [Word], heard: [Word]) -> Bool {
  said.size > 0 and heard.size > 0 and not survives(said, heard)
}

// "For each letter swapped, added or dropped in a misheard word."
spec fn letters_misheard(said: [Word], heard: [Word]) -> Int {
  (a, b) = (said.flat_map(word => word.letters), heard.flat_map(word => word.letters))
  if is_misheard(said, heard) { fewest_steps(:eye, a, b, a.size, b.size) } else { 0 }
}

// "Hearing a close sound is one step. Any other sound swapped, added or dropped is two."
spec fn sound_steps(said: [Word], heard: [Word]) -> Int {
  (a, b) = (said.flat_map(word => word.sounds), heard.flat_map(word => word.sounds))
  if is_misheard(said, heard) { fewest_steps(:ear, a, b, a.size, b.size) } else { 0 }
}

// "For each space that opens in a split, or closes in a join."
spec fn gaps_moved(said: [Word], heard: [Word]) -> Int {
  if is_misheard(said, heard) { said.size + heard.size - 2 } else { 0 }
}

// "For each letter of a word that vanishes, or appears from nowhere."
spec fn stray_letters(said: [Word], heard: [Word]) -> Int {
  strays = if heard.size == 0 { said } else if said.size == 0 { heard } else { [] }
  strays.flat_map(word => word.letters).size
}

// What there is to pay for, with a count for each price.
pub data Bill {
  letters: Int = 0,  // Letters that were swapped, added or dropped.
  sounds: Int = 0,   // Steps between the sounds.
  gaps: Int = 0,     // Gaps between words that opened or closed.
  strays: Int = 0,   // The letters of a word that vanished, or came from nowhere.
}

pub fn bill(said: [Word], heard: [Word]) -> Bill {
  spec most = (said.size + heard.size) * longest_run
  claim result.letters == letters_misheard(said, heard) and 0 <= result.letters <= 2 * most
  claim result.sounds == sound_steps(said, heard) and 0 <= result.sounds <= 2 * most
  claim result.gaps == gaps_moved(said, heard)
  claim result.strays == stray_letters(said, heard) and result.strays <= most

  if is_same_word(said, heard) { return Bill {} }
  (said_letters, heard_letters) = (letters_in(said), letters_in(heard))
  if said.is_empty() or heard.is_empty() {
    return Bill { strays: said_letters.size + heard_letters.size }
  }

  Bill {
    letters: distance(:eye, said_letters, heard_letters),
    sounds: distance(:ear, sounds_in(said), sounds_in(heard)),
    gaps: (said.size - 1) + (heard.size - 1),
  }
}

pub fn Scoring.cost(self, said: [Word], heard: [Word]) -> Int {
  require said.size <= 3 and heard.size <= 3
  claim result == displayed_cost(self, said, heard)
  claim 0 <= result <= highest_cost

  // Nothing is free but a word that stays as it was.
  claim if said.size + heard.size > 0 { (result == 0) == survives(said, heard) }

  Bill { letters, sounds, gaps, strays } = bill(said, heard)
  letters * @letter + sounds * @sound + gaps * @gap + strays * @stray
}

// One line of a change's sum, such as "2 letters × 1".
pub data Charge { count: Int, item: Item, price: Price }

pub table Item | noun: Str {
  letter       | "letter"
  sound        | "sound step"
  gap          | "gap"
  stray        | "stray letter"
}

// The working that the Story shows beside a cost.
pub fn Scoring.charges(self, said: [Word], heard: [Word]) -> List<Charge> {
  claim result.sum(charge => charge.count * charge.price) == displayed_cost(self, said, heard)
  claim every charge in result {
    charge.count > 0 and match charge.item {
      :letter => charge.count == letters_misheard(said, heard) and charge.price == @letter
      :sound => charge.count == sound_steps(said, heard) and charge.price == @sound
      :gap => charge.count == gaps_moved(said, heard) and charge.price == @gap
      :stray => charge.count == stray_letters(said, heard) and charge.price == @stray
    }
  }

  Bill { letters, sounds, gaps, strays } = bill(said, heard)
  charges = [
    Charge { count: letters, item: :letter, price: @letter },
    Charge { count: sounds, item: :sound, price: @sound },
    Charge { count: gaps, item: :gap, price: @gap },
    Charge { count: strays, item: :stray, price: @stray },
  ]

  charges.filter(charge => charge.count > 0)
}

pub fn is_same_word(said: [Word], heard: [Word]) -> Bool {
  said.size == 1 and heard.size == 1 and said[0].letters == heard[0].letters
}

pub fn letters_in(words: [Word]) -> List<Char> {
  claim result.size <= words.size * longest_run

  words.flat_map(word => word.letters)
}

pub fn sounds_in(words: [Word]) -> List<Char> {
  claim result.size <= words.size * longest_run

  words.flat_map(word => word.sounds)
}
