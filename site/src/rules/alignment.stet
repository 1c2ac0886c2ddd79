// Lines up what one guest said with what the next one heard, as cheaply as the scoring allows.
import ./scoring { Scoring, displayed_cost, highest_cost }
import ./words { Word, Words }

// How many words a link takes from each version. If two tie, the earlier row wins.
pub table Shape | said: Size | heard: Size {
  one_to_one    | 1          | 1
  one_to_none   | 1          | 0
  none_to_one   | 0          | 1
  one_to_two    | 1          | 2
  one_to_three  | 1          | 3
  two_to_one    | 2          | 1
  three_to_one  | 3          | 1
}

// The Scoring tab allows these shapes and no others. If one were missing, the claims below would
// only be about the alignments that do without it.
claim every said in 0..=3 {
  every heard in 0..=3 {
    (said == 1 or heard == 1) == any shape: Shape { shape.said == said and shape.heard == heard }
  }
}

claim every shape: Shape { shape.said <= 3 and shape.heard <= 3 }

// Ties the words that were said, starting at `from`, to those that were heard, starting at `to`.
pub data Link { shape: Shape, from: Size, to: Size }

// One whisper, from a guest to their neighbor.
pub data Whisper { said: Words, heard: Words, scoring: Scoring }

pub fn Whisper.said_in(self, link: Link) -> [Word] {
  proved require fits(self, link)

  @said[link.from..link.from + link.shape.said]
}

pub fn Whisper.heard_in(self, link: Link) -> [Word] {
  proved require fits(self, link)

  @heard[link.to..link.to + link.shape.heard]
}

pub fn Whisper.cost(self, link: Link) -> Int {
  proved require fits(self, link)
  claim result == link_cost(self, link) and 0 <= result <= highest_cost

  @scoring.cost(@said_in(link), @heard_in(link))
}

// The links use each of the first `said` and `heard` words exactly once, and in order.
pub spec fn covers(links: [Link], said: Int, heard: Int) -> Bool {
  claim if result { links.size <= said + heard }
  claim if result {
    every link in links {
      link.from + link.shape.said <= said and link.to + link.shape.heard <= heard
    }
  }

  last = links.last() else return said == 0 and heard == 0
  last.from + last.shape.said == said
    and last.to + last.shape.heard == heard
    and covers(links[..links.size - 1], last.from, last.to)
}

pub spec fn total_cost(whisper: Whisper, links: [Link]) -> Int {
  links.sum(link => link_cost(whisper, link))
}

pub spec fn fits(whisper: Whisper, link: Link) -> Bool {
  link.from + link.shape.said <= whisper.said.size
    and link.to + link.shape.heard <= whisper.heard.size
}

// A link that doesn't fit is in no alignment, so its cost doesn't matter.
pub spec fn link_cost(whisper: Whisper, link: Link) -> Int {
  opaque

  if not fits(whisper, link) { return 0 }
  said = whisper.said[link.from..link.from + link.shape.said]
  heard = whisper.heard[link.to..link.to + link.shape.heard]
  displayed_cost(whisper.scoring, said, heard)
}

pub data Alignment { links: List<Link> = [], cost: Int = 0 }

// No way of covering the first `said` and `heard` words costs less than `cost`.
pub spec fn is_unbeaten(whisper: Whisper, cost: Int, said: Int, heard: Int) -> Bool {
  every links: List<Link> {
    if covers(links, said, heard) { cost <= total_cost(whisper, links) }
  }
}

pub spec fn is_cheapest(whisper: Whisper, alignment: Alignment, said: Int, heard: Int) -> Bool {
  is_priced(whisper, alignment, said, heard) and is_unbeaten(whisper, alignment.cost, said, heard)
}

spec fn is_priced(whisper: Whisper, alignment: Alignment, said: Int, heard: Int) -> Bool {
  covers(alignment.links, said, heard)
    and alignment.cost == total_cost(whisper, alignment.links)
    and 0 <= alignment.cost <= (said + heard) * highest_cost
}

pub fn align(whisper: Whisper) -> Alignment {
  claim is_cheapest(whisper, result, whisper.said.size, whisper.heard.size)

  // best[i][j] aligns the first i words that were said with the first j that were heard.
  var best = List<List<Alignment>>()
  for _ in 0..=whisper.said.size {
    // Every finished row has only the cheapest alignments.
    invariant are_cheapest(whisper, best)

    var row = List<Alignment>()
    for _ in 0..=whisper.heard.size {
      // Each entry is the cheapest because all those that it builds on are.
      invariant is_cheapest_row(whisper, row, best.size)

      row.push(next_best(whisper, best, row))
    }

    best.push(row)
  }

  best[whisper.said.size][whisper.heard.size]
}

spec fn is_cheapest_row(whisper: Whisper, row: [Alignment], said: Int) -> Bool {
  every j in 0..row.size { is_cheapest(whisper, row[j], said, j) }
}

spec fn are_cheapest(whisper: Whisper, rows: [List<Alignment>]) -> Bool {
  every i in 0..rows.size {
    rows[i].size == whisper.heard.size + 1 and is_cheapest_row(whisper, rows[i], i)
  }
}

// No alignment whose last link has this shape costs less than `cost`.
spec fn is_unbeaten_by(whisper: Whisper, shape: Shape, cost: Int, said: Size, heard: Size) -> Bool {
  require shape.said <= said and shape.heard <= heard

  link = Link { shape, from: said - shape.said, to: heard - shape.heard }
  is_unbeaten(whisper, cost - link_cost(whisper, link), link.from, link.to)
}

// The alignment that comes next in `row`. It tries each shape as the last link, after the best
// alignment of the words before that.
fn next_best(whisper: Whisper, above: [List<Alignment>], row: [Alignment]) -> Alignment {
  proved require are_cheapest(whisper, above) and is_cheapest_row(whisper, row, above.size)
  proved require above.size <= whisper.said.size and row.size <= whisper.heard.size
  claim is_cheapest(whisper, result, above.size, row.size)

  (said, heard) = (above.size, row.size)
  var best: Alignment? = none
  for tried, shape in Shape.all {
    // The best so far is a real alignment, and none that ends in a shape that's been tried beats
    // it.
    invariant if best is some(found) { is_priced(whisper, found, said, heard) }
    invariant every last in Shape.all[..tried] {
      if last.said <= said and last.heard <= heard {
        best is some(found) and is_unbeaten_by(whisper, last, found.cost, said, heard)
      }
    }

    if shape.said > said or shape.heard > heard { continue }
    link = Link { shape, from: said - shape.said, to: heard - shape.heard }
    start = if shape.said == 0 { row[link.to] } else { above[link.from][link.to] }
    cost = start.cost + whisper.cost(link)
    if best is some(found) and found.cost <= cost { continue }
    best = Alignment { links: start.links + [link], cost }
  }

  // No shape fits when there are no words on either side.
  best else Alignment {}
}
