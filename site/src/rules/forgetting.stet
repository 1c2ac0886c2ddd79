// Tells forgetting from inventing by the words alone. An alignment can't, since it may be cheapest
// to show a lost word as misheard, or as joined to its neighbor.
import ./words { Word }

// Striking out some of the words that were said, or none, leaves just those that were heard.
pub spec fn is_remnant(said: [Word], heard: [Word]) -> Bool {
  can_strike(said, heard, said.size, heard.size)
}

// The same, for the first `i` that were said and the first `j` that were heard.
spec fn can_strike(said: [Word], heard: [Word], i: Int, j: Int) -> Bool {
  require 0 <= i <= said.size and 0 <= j <= heard.size
  decreases i

  if i == 0 or j == 0 { return j == 0 }
  can_strike(said, heard, i - 1, j)
    or (said[i - 1].letters == heard[j - 1].letters and can_strike(said, heard, i - 1, j - 1))
}

pub fn only_forgot(said: [Word], heard: [Word]) -> Bool {
  claim result == is_remnant(said, heard)

  var unmatched = heard.size
  for i in reverse 0..said.size {
    // The answer now depends only on the words that haven't been matched or struck out.
    invariant can_strike(said, heard, i, unmatched) == is_remnant(said, heard)

    proof can_strike_one_more(said, heard, i, unmatched)
    if unmatched > 0 and said[i].letters == heard[unmatched - 1].letters { unmatched -= 1 }
  }

  unmatched == 0
}

// This is why it's safe to take the first match that's found.
proof fn can_strike_one_more(said: [Word], heard: [Word], i: Int, j: Int) {
  require 0 <= i <= said.size and 0 <= j <= heard.size
  claim if j > 0 and can_strike(said, heard, i, j) { can_strike(said, heard, i, j - 1) }

  if i > 0 { can_strike_one_more(said, heard, i - 1, j) }
}
