// Tells what happened to each word in one whisper, and what the listener is to blame for.
import ./alignment { Link, Whisper, align, is_unbeaten }
import ./change_proofs { describes, follow_links, word_for_word_is_free }
import ./scoring { displayed_cost, is_same_word }
import ./words { Word }

pub type Fate = kept | changed | split | joined | vanished | appeared

// A link, along with the words at its two ends.
pub data Change { link: Link, fate: Fate, said: List<Word>, heard: List<Word>, cost: Int }

pub fn changes_in(whisper: Whisper) -> List<Change> {
  // Every word on each side is in exactly one change, and in order.
  claim result.flat_map(change => change.said) == whisper.said
  claim result.flat_map(change => change.heard) == whisper.heard

  // Each is charged by the scoring, and no alignment would come to less.
  claim every change in result {
    change.cost == displayed_cost(whisper.scoring, change.said, change.heard)
  }

  claim is_unbeaten(whisper, blame(result), whisper.said.size, whisper.heard.size)

  // A listener who got it right shows no changes and earns no blame, and nobody else escapes it.
  claim are_alike(whisper.said, whisper.heard) == result.all(change => change.fate == :kept)
  claim are_alike(whisper.said, whisper.heard) == (blame(result) == 0)

  links = align(whisper).links
  changes = links.map(link => change_at(whisper, link))
  proof follow_links(whisper, links, changes, whisper.said.size, whisper.heard.size)
  proof word_for_word_is_free(whisper, whisper.said.size)
  changes
}

// The two are the same words, apart from capitals and punctuation.
pub spec fn are_alike(said: [Word], heard: [Word]) -> Bool {
  said.size == heard.size and every i in 0..said.size { said[i].letters == heard[i].letters }
}

fn change_at(whisper: Whisper, link: Link) -> Change {
  claim describes(whisper, link, result)

  (said, heard) = (whisper.said_in(link), whisper.heard_in(link))
  Change { link, fate: fate_of(said, heard), said, heard, cost: whisper.cost(link) }
}

fn fate_of(said: [Word], heard: [Word]) -> Fate {
  match (said.size, heard.size) {
    (0, _) => :appeared
    (_, 0) => :vanished
    (1, 1) => if is_same_word(said, heard) { :kept } else { :changed }
    (1, _) => :split
    else => :joined
  }
}

pub fn blame(changes: [Change]) -> Int { changes.sum(change => change.cost) }

// Forgetting a word earns blame, but it takes no imagination.
pub fn invention(changes: [Change]) -> Int {
  claim if changes.all(change => change.fate == :kept) { result == 0 }

  changes.sum(change => if change.fate is :kept | :vanished { 0 } else { change.cost })
}
