// Turns the changes at a seat into threads: two twisted plies each, and any loose fibers.
import math { pi }
import /site/src/rules/changes { Change, Fate, are_placed }
import ./loom { Loom, Point }
import ./thread_proofs { heard_ends, no_word, read_off, reads_every_word, said_ends }

// `from` and `to` are the words that the thread ties, at the seat before and at its own.
pub data Thread {
  fate: Fate,
  from: Size?,
  to: Size?,
  start: Point,
  end: Point,
  start_hue: Int,
  end_hue: Int,
  plies: (Text, Text),
  fibers: Text,
}

// `before` and `after` have a hue for each word on the two sides of the changes.
pub fn threads_into(
  loom: Loom,
  seat: Int,
  changes: [Change],
  before: [Int],
  after: [Int],
) -> List<Thread> {
  // Reading along either end of the threads gives each of that seat's words once, in order.
  claim if are_placed(changes, before.size, after.size) {
    read_off(result.map(thread => thread.from else no_word)) == range_list(0, before.size)
      and read_off(result.map(thread => thread.to else no_word)) == range_list(0, after.size)
  }

  // The threads tie just the words that the changes do.
  claim result.map(thread => thread.from else no_word) == changes.flat_map(it => said_ends(it.link))
  claim result.map(thread => thread.to else no_word) == changes.flat_map(it => heard_ends(it.link))

  proof reads_every_word(changes, before.size, after.size)
  var threads = List<Thread>()
  for change in changes {
    threads.append(threads_of(loom, seat, change, before, after))
  }

  threads
}

fn threads_of(loom: Loom, seat: Int, change: Change, before: [Int], after: [Int]) -> List<Thread> {
  claim result.map(thread => thread.from else no_word) == said_ends(change.link)
  claim result.map(thread => thread.to else no_word) == heard_ends(change.link)
  claim every thread in result { thread.fate == change.fate }

  ties(change).map(((from, to)) => {
    course = Course {
      loom,
      seat,
      leaves: loom.across(lane(from, change.link.from), before.size),
      arrives: loom.across(lane(to, change.link.to), after.size),
    }

    (first, last) = span(change.fate)
    start_hue = if from is some(word) { before[word] } else { after[change.link.to] }
    Thread {
      fate: change.fate,
      from,
      to,
      start: course.point(first),
      end: course.point(last),
      start_hue,
      end_hue: if to is some(word) { after[word] } else { start_hue },
      plies: (course.ply(change, side: 1.0), course.ply(change, side: -1.0)),
      fibers: course.fibers(change),
    }
  })
}

// Every word that was said is tied to every word that it was heard as.
fn ties(change: Change) -> List<(Size?, Size?)> {
  claim result.map(tie => tie.0 else no_word) == said_ends(change.link)
  claim result.map(tie => tie.1 else no_word) == heard_ends(change.link)

  heard = ends(change.link.to, change.heard.size)
  ends(change.link.from, change.said.size).flat_map(from => heard.map(to => (from, to)))
}

fn ends(first: Size, count: Size) -> List<Size?> {
  if count == 0 { [none] } else { List.filled_by(count, i => some(first + i)) }
}

// An end that has no word points at the gap where one would have been, so no threads cross.
fn lane(word: Size?, next_word: Size) -> F64 {
  if word is some(index) { F64(index) } else { F64(next_word) - 0.5 }
}

// The part of the way between two seats for which a thread is whole.
table span(fate: Fate) -> (F64, F64) {
  :vanished => (0.0, 0.42)
  :appeared => (0.42, 1.0)
  else      => (0.0, 1.0)
}

// The line that a thread follows into `seat`, from one place across the band to another.
data Course { loom: Loom, seat: Int, leaves: F64, arrives: F64 }

// `part` runs from 0 to 1. Lanes are only changed in the middle, where no word hides the thread.
fn Course.point(self, part: F64, aside: F64 = 0.0) -> Point {
  middle = ((part - 0.15) / 0.7).clamp(0.0, 1.0)
  across = @leaves + (@arrives - @leaves) * middle * middle * (3.0 - 2.0 * middle)
  @loom.point(F64(@seat - 1) + part, across + aside * @loom.lane_width())
}

// A wave along the course. The plies of a misheard word come apart, more so the more it cost.
fn Course.ply(self, change: Change, side: F64) -> Text {
  (first, last) = span(change.fate)
  slack = if is_misheard(change.fate) { min(0.1 + F64(change.cost) * 0.012, 0.34) } else { 0.0 }
  twist_length = if slack > 0.0 { 17.0 } else { 10.0 }
  twists = (@loom.reach(@leaves) * (last - first) / twist_length).to_int_clamped(4, 150)
  step = (last - first) / F64(twists)

  var path = "M{@point(first).in_path()}"
  for twist in 0..twists {
    middle = first + (F64(twist) + 0.5) * step
    swing =
      (0.09 + slack * (pi * middle).sin().powi(2)) * (if twist % 2 == 0 { side } else { -side })
    path.add("Q{@point(middle, swing).in_path()} {@point(middle + step / 2.0).in_path()}")
  }

  path
}

fn is_misheard(fate: Fate) -> Bool { fate is :changed | :split | :joined }

// A vanished word ends in a tassel, and a misheard one sheds a fiber for every few points.
fn Course.fibers(self, change: Change) -> Text {
  var path = ""
  if change.fate == :vanished {
    for (length, curl) in [(0.2, -0.42), (0.3, -0.2), (0.38, 0.03), (0.27, 0.22), (0.17, 0.4)] {
      path.add(@fiber(span(:vanished).1 - 0.03, length, curl))
    }
  } else if is_misheard(change.fate) {
    for i in 0..min(change.cost / 5, 4) {
      path.add(@fiber(0.28 + 0.09 * F64(i), 0.16, if i % 2 == 0 { -0.48 } else { 0.48 }))
    }
  }

  path
}

fn Course.fiber(self, root: F64, length: F64, curl: F64) -> Text {
  var path = "M{@point(root).in_path()}"
  for i in 1..=8 {
    out = F64(i) / 8.0
    path.add("L{@point(root + length * out, curl * out * out).in_path()}")
  }

  path
}
