import /site/src/rules/helpers { Line, message_of, seats_for }
import /site/src/rules/party { Party }
import /site/src/rules/scoring { Scoring }
import /site/src/rules/weave { Seat, weave }
import ./beads { beads_for }
import ./dye { dye, gold, green }
import ./loom { Layout }

fn threads_between(said: Str, heard: Str, layout: Layout = :flat) -> List<Thread> {
  seats = seats_for([said, heard])
  hues = dye(seats)
  threads_into(Loom(layout, seats), 1, seats[1].changes, hues[0], hues[1])
}

test "threads fork, meet, end and begin at the right words" {
  threads = threads_between("old cat will advance on to Rome", "bat will a dance onto Rome now")
  expect threads.map(thread => (thread.from else -1, thread.to else -1))
    == [(0, -1), (1, 0), (2, 1), (3, 2), (3, 3), (4, 4), (5, 4), (6, 5), (-1, 6)]
  expect threads.map(thread => thread.end_hue) == [gold, 406, gold, 398, 398, 404, 404, gold, green]
}

test "both plies run from the word that was said to the word that was heard" {
  (layout, start, ends) = each(
    (Layout.flat, "M0.0 0.0Q", [" 190.0 -20.0", " 190.0 20.0"]),
    (Layout.round, "M0.0 -308.0Q", [" 0.0 328.0", " 0.0 288.0"]),
  )
  threads = threads_between("advance", "a dance", layout)
  expect threads.size == 2
  for i, thread in threads {
    expect thread.plies.0.starts_with(start) and thread.plies.0.ends_with(ends[i])
    expect thread.plies.1.starts_with(start) and thread.plies.1.ends_with(ends[i])
  }
}

test "a kept word is smooth, and a lost one frays before the next seat" {
  [lost, kept] = threads_between("old cat", "cat") else panic("there should be two threads")
  expect kept.fibers == "" and kept.start_hue == kept.end_hue
  expect lost.fibers != "" and lost.end.x < 95.0
}

// The positions of the beads that these points touch. Threads that meet at a word count once.
fn beads_touched(points: [Point], loom: Loom, seats: [Seat], at: Int) -> List<Int> {
  var touched = List<Int>()
  for point in points {
    for index, placed in beads_for(loom, seats[at].words) {
      bead = loom.point(F64(at), placed.across)
      is_touched = bead.x.is_near(point.x, 0.01) and bead.y.is_near(point.y, 0.01)
      if is_touched and touched.last() != index { touched.push(index) }
    }
  }

  touched
}

type Lines = List<Line> where 2 <= it.size <= 12

test "the threads between any two seats touch all of their beads, in order" (
  lines: Lines,
  layout: Layout,
) {
  seats = seats_for(lines.map(line => message_of(line)))
  (loom, hues) = (Loom(layout, seats), dye(seats))
  for at in 1..seats.size {
    threads = threads_into(loom, at, seats[at].changes, hues[at - 1], hues[at])
    expect beads_touched(threads.map(it => it.start), loom, seats, at - 1)
      == List.filled_by(lines[at - 1].size, i => Int(i))
    expect beads_touched(threads.map(it => it.end), loom, seats, at)
      == List.filled_by(lines[at].size, i => Int(i))
  }
}

test "any party that a link can hold is drawn with real numbers" (
  party: Party,
  scoring: Scoring,
  layout: Layout,
) {
  seats = weave(party.guests, scoring)
  (loom, hues) = (Loom(layout, seats), dye(seats))
  for at in 1..seats.size {
    for thread in threads_into(loom, at, seats[at].changes, hues[at - 1], hues[at]) {
      paths = thread.plies.0 + thread.plies.1 + thread.fibers
      expect paths.bytes.all(byte => byte is '0'..='9' | '.' | '-' | ' ' | 'M' | 'Q' | 'L')
    }
  }
}
