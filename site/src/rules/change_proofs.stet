// The two inductions behind the claims of `changes_in`. Nothing here runs.
import ./alignment { Link, Whisper, covers, fits, link_cost, total_cost }
import ./changes { Change, are_alike, cost_of_all }

pub spec fn describes(whisper: Whisper, link: Link, change: Change) -> Bool {
  change.link == link
    and fits(whisper, link)
    and change.said == whisper.said[link.from..link.from + link.shape.said]
    and change.heard == whisper.heard[link.to..link.to + link.shape.heard]
    and change.cost == link_cost(whisper, link)
}

// Changes that describe an alignment's links have all of its words, and its cost.
pub proof fn follow_links(
  whisper: Whisper,
  links: [Link],
  changes: [Change],
  said: Int,
  heard: Int,
) {
  require 0 <= said <= whisper.said.size and 0 <= heard <= whisper.heard.size
  require covers(links, said, heard) and changes.size == links.size
  require every i in 0..links.size { describes(whisper, links[i], changes[i]) }
  claim changes.flat_map(change => change.said) == whisper.said[..said]
  claim changes.flat_map(change => change.heard) == whisper.heard[..heard]
  claim cost_of_all(changes) == total_cost(whisper, links)
  claim if changes.all(change => change.fate == :kept) {
    are_alike(whisper.said[..said], whisper.heard[..heard])
  }

  last = links.last() else return
  follow_links(whisper, links[..links.size - 1], changes[..links.size - 1], last.from, last.to)
}

spec fn word_for_word(count: Size) -> [Link] {
  if count == 0 { return [] }
  word_for_word(count - 1) + [Link { shape: :one_to_one, from: count - 1, to: count - 1 }]
}

// Versions that are alike have an alignment that costs nothing, so their cheapest one does too.
pub proof fn word_for_word_is_free(whisper: Whisper, count: Size) {
  require count <= whisper.said.size
  claim covers(word_for_word(count), count, count) and word_for_word(count).size == count
  claim if are_alike(whisper.said, whisper.heard) { total_cost(whisper, word_for_word(count)) == 0 }

  if count > 0 { word_for_word_is_free(whisper, count - 1) }
}
