// How far apart two runs of letters are, or two runs of sounds.
import ./sounds { are_close, are_kin }

part distance_proofs

// Any slip of a letter is one step. A slip of a sound is two, or one if it's to a close sound.
pub table Sense | slip: Int {
  eye           | 1
  ear           | 2
}

fn Sense.swap(self, a: Char, b: Char) -> Int {
  if a == b { 0 } else if self == :ear and are_close(a, b) { 1 } else { @slip }
}

// The steps as the Scoring tab counts them, with nothing taken from the code above.
spec fn steps_to_swap(sense: Sense, a: Char, b: Char) -> Int {
  if a == b { return 0 }
  if sense == :eye or are_kin(a, b) { 1 } else { 2 }
}

spec fn steps_to_add_or_drop(sense: Sense) -> Int {
  if sense == :eye { 1 } else { 2 }
}

// The fewest steps that turn the first `i` of `a` into the first `j` of `b`.
pub spec fn fewest_steps(sense: Sense, a: [Char], b: [Char], i: Int, j: Int) -> Int {
  require 0 <= i <= a.size and 0 <= j <= b.size
  claim 0 <= result <= 2 * (i + j)
  claim (result == 0) == (a[..i] == b[..j])
  decreases i + j

  if i == 0 or j == 0 { return (i + j) * steps_to_add_or_drop(sense) }
  swapped = fewest_steps(sense, a, b, i - 1, j - 1) + steps_to_swap(sense, a[i - 1], b[j - 1])
  dropped = fewest_steps(sense, a, b, i - 1, j) + steps_to_add_or_drop(sense)
  added = fewest_steps(sense, a, b, i, j - 1) + steps_to_add_or_drop(sense)
  min(swapped, min(dropped, added))
}

pub fn distance(sense: Sense, a: [Char], b: [Char]) -> Int {
  claim result == fewest_steps(sense, a, b, a.size, b.size)
  claim result >= 0
  claim (result == 0) == (a == b)

  slip = sense.slip
  var above = List.filled_by(b.size + 1, j => j * slip)
  for i in 0..a.size {
    invariant every k in 0..above.size { above[k] == fewest_steps(sense, a, b, i, k) }

    var row: List<Int> = [(i + 1) * slip]
    for j in 0..b.size {
      // This row takes in one more of `a` than the row above it.
      invariant every k in 0..row.size { row[k] == fewest_steps(sense, a, b, i + 1, k) }

      row.push(min(above[j] + sense.swap(a[i], b[j]), min(above[j + 1], row[j]) + slip))
    }

    above = row
  }

  above[b.size]
}

expect distance(:eye, "kitten".char_list(), "sitting".char_list()) == 3
expect distance(:eye, "bat".char_list(), "pat".char_list()) == 1
expect distance(:ear, "bat".char_list(), "pat".char_list()) == 1
expect distance(:ear, "bat".char_list(), "sat".char_list()) == 2
expect distance(:ear, "bat".char_list(), []) == 6
