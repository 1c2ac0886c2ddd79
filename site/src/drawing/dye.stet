// The color of each word. A thread is gold until it's first misheard, and green if it came from
// nowhere. Each mishearing turns its hue, and a costly one turns it further.
import /site/src/rules/changes { Change }
import /site/src/rules/weave { Seat }

// Hues are degrees on the OKLCH wheel. Gold is written a full turn on from 88, so that the hues of
// misheard words, from orange through violet to teal, are one unbroken range below it.
pub const gold = 448
pub const green = 148
const orange = 410
const teal = 185

// For each seat, the hue of each of its words.
pub fn dye(seats: [Seat]) -> List<List<Int>> {
  claim result.size == seats.size
  claim every at, seat in seats {
    result[at].size
      == if at == 0 { seat.words.size } else { seat.changes.flat_map(it => it.heard).size }
  }

  var hues = List<List<Int>>()
  for seat in seats {
    row = if hues.last() is some(before) {
      seat.changes.flat_map(change => List.filled(change.heard.size, hue_after(change, before)))
    } else {
      List.filled(seat.words.size, gold)
    }

    hues.push(row)
  }

  hues
}

fn hue_after(change: Change, before: [Int]) -> Int {
  match change.fate {
    :appeared => green
    :kept => before[change.link.from]
    else => turned(before[change.link.from], change.cost)
  }
}

fn turned(hue: Int, cost: Int) -> Int {
  // A misheard word always changes color, and never passes for an original or a newcomer.
  claim result != hue and teal <= result <= orange

  turn = (32 + 2 * cost).clamp(gold - orange, 90)
  teal + (hue - turn - teal).floor_mod(orange - teal + 1)
}
