// Shows that the recursion in `fewest_steps` finds the best of all possible edits. Nothing here
// runs.
part of distance

// One thing that can happen to a letter or a sound. One that's kept is swapped for itself.
pub type Edit = swapped | added | dropped

// The steps that these edits take, or none if they don't turn the first `i` of `a` into the first
// `j` of `b`.
spec fn steps_of(edits: [Edit], sense: Sense, a: [Char], b: [Char], i: Int, j: Int) -> Int? {
  require 0 <= i <= a.size and 0 <= j <= b.size

  last = edits.last() else return if i == 0 and j == 0 { 0 } else { none }
  earlier = edits[..edits.size - 1]
  match last {
    :swapped if i > 0 and j > 0 =>
      (try steps_of(earlier, sense, a, b, i - 1, j - 1)) + steps_to_swap(sense, a[i - 1], b[j - 1])
    :dropped if i > 0 =>
      (try steps_of(earlier, sense, a, b, i - 1, j)) + steps_to_add_or_drop(sense)
    :added if j > 0 => (try steps_of(earlier, sense, a, b, i, j - 1)) + steps_to_add_or_drop(sense)
    else => none
  }
}

// No edits take fewer steps than `fewest_steps`.
pub proof fn no_edits_take_fewer(
  edits: [Edit],
  sense: Sense,
  a: [Char],
  b: [Char],
  i: Int,
  j: Int,
) {
  require 0 <= i <= a.size and 0 <= j <= b.size
  claim if steps_of(edits, sense, a, b, i, j) is some(steps) {
    fewest_steps(sense, a, b, i, j) <= steps
  }
}

// And these edits take just that many.
pub spec fn best_edits(sense: Sense, a: [Char], b: [Char], i: Int, j: Int) -> [Edit] {
  require 0 <= i <= a.size and 0 <= j <= b.size
  claim steps_of(result, sense, a, b, i, j) == fewest_steps(sense, a, b, i, j)
  decreases i + j

  if i == 0 and j == 0 { return [] }
  one_short = fewest_steps(sense, a, b, i, j) - steps_to_add_or_drop(sense)
  if j == 0 or (i > 0 and fewest_steps(sense, a, b, i - 1, j) == one_short) {
    best_edits(sense, a, b, i - 1, j) + [Edit.dropped]
  } else if i == 0 or fewest_steps(sense, a, b, i, j - 1) == one_short {
    best_edits(sense, a, b, i, j - 1) + [Edit.added]
  } else {
    best_edits(sense, a, b, i - 1, j - 1) + [Edit.swapped]
  }
}
