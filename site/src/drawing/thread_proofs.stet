// What it means to read the threads, and the induction behind `threads_into`. Nothing here runs.
import /site/src/rules/alignment { Link }
import /site/src/rules/changes { Change, are_placed }
import /site/src/rules/party { Guest }
import /site/src/rules/scoring { Scoring }
import /site/src/rules/weave { weave }
import ./dye { dye }

// A thread's end is given by the position of its word, or by this if it's loose.
pub const no_word = -1

// The words that these ends touch, in order. Threads that meet at a word count once.
pub spec fn read_off(ends: [Int]) -> [Int] {
  last = ends.last() else return []
  earlier = read_off(ends[..ends.size - 1])
  if last == no_word or earlier.last() == last { earlier } else { earlier + [last] }
}

pub spec fn said_ends(link: Link) -> [Int] { ends_at(link.from, link.shape.said, link.shape.heard) }

pub spec fn heard_ends(link: Link) -> [Int] { ends_at(link.to, link.shape.heard, link.shape.said) }

// The ends on the side of a link that has `own` words, where its other side has `other`.
spec fn ends_at(first: Int, own: Int, other: Int) -> [Int] {
  match (own, other) {
    (0, _) => [no_word]
    (2, _) => [first, first + 1]
    (3, _) => [first, first + 1, first + 2]
    (_, 2) => [first, first]
    (_, 3) => [first, first, first]
    else => [first]
  }
}

proof fn reads_on(ends: [Int], first: Int, own: Int, other: Int) {
  require first >= 0 and 0 <= own <= 3 and read_off(ends) == range_list(0, first)
  claim read_off(ends + ends_at(first, own, other)) == range_list(0, first + own)

  prove read_off(ends + [first, first]) == range_list(0, first + 1)
  prove read_off(ends + [first, first + 1]) == range_list(0, first + 2)
}

pub proof fn reads_every_word(changes: [Change], said: Int, heard: Int) {
  claim if are_placed(changes, said, heard) {
    read_off(changes.flat_map(it => said_ends(it.link))) == range_list(0, said)
      and read_off(changes.flat_map(it => heard_ends(it.link))) == range_list(0, heard)
  }

  if changes.is_empty() or not are_placed(changes, said, heard) { return }
  (earlier, last) = (changes[..changes.size - 1], changes[changes.size - 1].link)
  prove earlier.map(it => it.link) == changes.map(it => it.link)[..changes.size - 1]
  reads_every_word(earlier, last.from, last.to)
  reads_on(earlier.flat_map(it => said_ends(it.link)), last.from, last.shape.said, last.shape.heard)
  reads_on(earlier.flat_map(it => heard_ends(it.link)), last.to, last.shape.heard, last.shape.said)
}

// Every seat of every game meets the condition in the claim of `threads_into`.
pub proof fn every_seat_can_be_read(guests: [Guest], scoring: Scoring) {
  claim if weave(guests, scoring) returns seats and dye(seats) returns hues {
    every at, seat in seats {
      hues[at].size == seat.words.size
        and (at == 0 or are_placed(seat.changes, hues[at - 1].size, hues[at].size))
    }
  }
}
