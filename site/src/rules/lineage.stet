// Follows one word back to where it came from, and on to what it became.
import ./changes { Change }
import ./weave { Seat }

// One word at one seat.
pub data Spot { seat: Int, word: Int }

// The spot, its ancestors and its descendants. Words that only split off an ancestor are left out.
pub fn lineage(seats: [Seat], spot: Spot) -> Set<Spot> {
  var found = Set.of([spot])

  // A figure such as "21" has one bead, so both of its words are followed.
  if seats.get(spot.seat)?.words.get(spot.word)?.half is some(:tens(_)) {
    found.add(Spot { ..spot, word: spot.word + 1 })
  }

  for at in reverse 1..min(spot.seat + 1, seats.size) {
    for change in seats[at].changes {
      spread(edit found, heard_spots(change, at), said_spots(change, at))
    }
  }

  for at in spot.seat + 1..seats.size {
    for change in seats[at].changes {
      spread(edit found, said_spots(change, at), heard_spots(change, at))
    }
  }

  found
}

fn spread(edit found: Set<Spot>, from: [Spot], to: [Spot]) {
  if not from.any(spot => found.has(spot)) { return }
  for spot in to { found.add(spot) }
}

fn said_spots(change: Change, at: Int) -> List<Spot> {
  List.filled_by(change.said.size, i => Spot { seat: at - 1, word: change.link.from + i })
}

fn heard_spots(change: Change, at: Int) -> List<Spot> {
  List.filled_by(change.heard.size, i => Spot { seat: at, word: change.link.to + i })
}
