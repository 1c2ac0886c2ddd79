// Tells what happened to each word in one whisper, and what the listener is to blame for.
import ./alignment { Link, Whisper, align, covers, fits, is_unbeaten }
import ./change_proofs { describes, follow_links, word_for_word_is_free }
import ./forgetting { is_remnant, only_forgot }
import ./scoring { displayed_cost, highest_cost, is_same_word, survives }
import ./words { Word, longest_run }

pub type Fate = kept | changed | split | joined | vanished | appeared

// A link, along with the words at its two ends.
pub type Change {
  pub readonly link: Link,
  pub readonly fate: Fate,
  pub readonly said: List<Word>,
  pub readonly heard: List<Word>,
  pub readonly cost: Int,
}
  claim @said.size == @link.shape.said and @heard.size == @link.shape.heard
  claim deserves(@fate, @said, @heard)
  claim 0 <= @cost <= highest_cost and (@cost == 0) == (@fate == :kept)

const most_changes = 2 * longest_run

pub type Changes = List<Change> where it.size <= most_changes

spec fn deserves(fate: Fate, said: [Word], heard: [Word]) -> Bool {
  match fate {
    :kept => survives(said, heard)
    :changed => said.size == 1 and heard.size == 1 and not survives(said, heard)
    :split => said.size == 1 and heard.size > 1
    :joined => said.size > 1 and heard.size == 1
    :vanished => said.size == 1 and heard.size == 0
    :appeared => said.size == 0 and heard.size == 1
  }
}

pub fn changes_in(whisper: Whisper) -> Changes {
  // Every word on each side is in exactly one change, and in order.
  claim result.flat_map(change => change.said) == whisper.said
  claim result.flat_map(change => change.heard) == whisper.heard
  claim are_placed(result, whisper.said.size, whisper.heard.size)

  // Each is charged by the scoring, and no alignment would come to less.
  claim every change in result {
    change.cost == displayed_cost(whisper.scoring, change.said, change.heard)
  }

  claim is_unbeaten(whisper, cost_of_all(result), whisper.said.size, whisper.heard.size)

  // A listener who got it right shows no changes and earns no blame, and nobody else escapes it.
  claim are_alike(whisper.said, whisper.heard) == result.all(change => change.fate == :kept)
  claim are_alike(whisper.said, whisper.heard) == (cost_of_all(result) == 0)

  links = align(whisper).links
  changes = links.map(link => change_at(whisper, link))
  prove changes.map(change => change.link) == links
  proof follow_links(whisper, links, changes, whisper.said.size, whisper.heard.size)
  proof word_for_word_is_free(whisper, whisper.said.size)
  changes
}

// The links, by which threads are drawn, point at each word on each side once, and in order.
pub spec fn are_placed(changes: [Change], said: Int, heard: Int) -> Bool {
  covers(changes.map(change => change.link), said, heard)
}

// The two are spelled the same, word for word. A spelling has no capitals, invisible characters or
// punctuation around it, and a small number or a lone "&" is spelled as its name.
pub spec fn are_alike(said: [Word], heard: [Word]) -> Bool {
  said.size == heard.size and every i in 0..said.size { said[i].letters == heard[i].letters }
}

fn change_at(whisper: Whisper, link: Link) -> Change {
  proved require fits(whisper, link)
  claim describes(whisper, link, result)

  (said, heard) = (whisper.said_in(link), whisper.heard_in(link))
  Change { link, fate: fate_of(said, heard), said, heard, cost: whisper.cost(link) }
}

fn fate_of(said: [Word], heard: [Word]) -> Fate {
  match (said.size, heard.size) {
    (0, _) => :appeared
    (_, 0) => :vanished
    (1, 1) => if is_same_word(said, heard) { :kept } else { :changed }
    (1, _) => :split
    else => :joined
  }
}

pub fn blame(changes: [Change]) -> Int {
  require changes.size <= most_changes
  claim result == cost_of_all(changes)

  changes.sum(change => change.cost)
}

// Forgetting a word earns blame, but it takes no imagination. Nor does "???" for all of them.
pub fn invention(changes: [Change]) -> Int {
  require changes.size <= most_changes
  claim result == cost_of_new(changes) and 0 <= result <= cost_of_all(changes)
  claim (result > 0) == (can_invent(changes) and changes.any(is_new))

  (said, heard) = (changes.flat_map(it => it.said), changes.flat_map(it => it.heard))
  if only_forgot(said, heard) or heard.all(word => word.is_only_punctuation()) { return 0 }
  changes.sum(change => if is_new(change) { change.cost } else { 0 })
}

pub spec fn cost_of_all(changes: [Change]) -> Int { changes.sum(change => change.cost) }

pub spec fn cost_of_new(changes: [Change]) -> Int {
  if can_invent(changes) { changes.filter(is_new).sum(change => change.cost) } else { 0 }
}

// Two kinds of listener have no invention, however their threads run.
spec fn can_invent(changes: [Change]) -> Bool {
  not is_only_forgetting(changes) and not is_only_punctuation(changes)
}

spec fn is_only_forgetting(changes: [Change]) -> Bool {
  is_remnant(changes.flat_map(change => change.said), changes.flat_map(change => change.heard))
}

spec fn is_only_punctuation(changes: [Change]) -> Bool {
  changes.flat_map(change => change.heard).all(word => word.is_only_punctuation())
}

// The listener typed something here, and it isn't just one of the words that were said here.
pub fn is_new(change: Change) -> Bool {
  claim if change.fate is :kept | :vanished { not result }
  claim if change.fate is :changed | :split | :appeared { result }
  claim if change.fate == :joined {
    result == every word in change.said { word.letters != change.heard[0].letters }
  }

  match change.heard {
    [] => false
    [heard] => change.said.all(said => said.letters != heard.letters)
    else => true
  }
}
