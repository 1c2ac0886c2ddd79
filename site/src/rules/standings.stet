// The figures for each listener.
import fields
import ./changes { blame, cost_of_all, cost_of_new, invention }
import ./scoring { survives }
import ./weave { Seat }

// `kept` is how many of the `given` words were passed on as they were.
pub data Standing { seat: Int, name: Text, given: Int, kept: Int, blame: Int, invention: Int }
pub Standing is fields.Fields

// The first guest only whispered, so they have no standing.
pub fn standings(seats: [Seat]) -> List<Standing> {
  claim result.size == max(seats.size - 1, 0)
  claim every i, row in result {
    listener = seats[i + 1]
    row.seat == i + 1
      and row.name == listener.guest.title()
      and row.given == seats[i].words.size
      and row.kept == listener.changes.count(change => survives(change.said, change.heard))
      and row.blame == cost_of_all(listener.changes)
      and row.invention == cost_of_new(listener.changes)
  }

  claim terminates
  claim never panics

  var rows = List<Standing>()
  for at in 1..seats.size {
    changes = seats[at].changes
    rows.push(Standing {
      seat: at,
      name: seats[at].guest.title(),
      given: seats[at - 1].words.size,
      kept: changes.count(change => change.fate == :kept),
      blame: blame(changes),
      invention: invention(changes),
    })
  }

  rows
}
