// Cuts two neighboring versions into runs of letters, so that one can melt into the other.
import diff
import unicode
import /site/src/rules/changes { Change }
import /site/src/rules/phrases { in_sentence }
import /site/src/rules/words { Word }

pub type Motion = stays | leaves | arrives

// Without those that arrive, the pieces spell what was said, and without those that leave, what was
// heard.
pub data Piece { text: Text, motion: Motion, start_hue: Int, end_hue: Int }

// `before` and `after` have a hue for each word on the two sides of the changes.
pub fn morph(changes: [Change], before: [Int], after: [Int]) -> List<Piece> {
  changes.flat_map(change => {
    start_hue = if change.said.is_empty() {
      after[change.link.to]
    } else {
      before[change.link.from]
    }

    end_hue = if change.heard.is_empty() { start_hue } else { after[change.link.to] }
    runs(change).map(((text, motion)) => Piece { text, motion, start_hue, end_hue })
  })
}

fn runs(change: Change) -> List<(Text, Motion)> {
  (said, heard) = (spelled_out(change.said), spelled_out(change.heard))
  var found = List<(Text, Motion)>()
  for step in diff.items(said, heard) {
    (letter, motion) = match step {
      :same(at, _) => (said[at], Motion.stays)
      :removed(at) => (said[at], Motion.leaves)
      :added(at) => (heard[at], Motion.arrives)
    }

    if found.last() is some((_, latest)) and latest == motion {
      found[found.size - 1].0.add(letter)
    } else {
      found.push((letter, motion))
    }
  }

  found
}

// Each word's letters, and any space after it.
fn spelled_out(words: [Word]) -> List<Text> {
  var letters = List<Text>()
  for word in words {
    for letter in unicode.graphemes(in_sentence(word)) { letters.push(letter) }
  }

  letters
}
