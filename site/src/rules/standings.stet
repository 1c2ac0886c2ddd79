// The figures for each listener.
import fields
import ./changes { blame, invention }
import ./weave { Seat }

// `kept` is how many of the `given` words were passed on as they were.
pub data Standing { seat: Int, name: Text, given: Int, kept: Int, blame: Int, invention: Int }
pub Standing is fields.Fields

// The first guest only whispered, so they have no standing.
pub fn standings(seats: [Seat]) -> List<Standing> {
  var rows = List<Standing>()
  for at in 1..seats.size {
    changes = seats[at].changes
    rows.push(Standing {
      seat: at,
      name: seats[at].guest.title(),
      given: seats[at - 1].words.size,
      kept: changes.count(change => change.fate == :kept),
      blame: blame(changes),
      invention: invention(changes),
    })
  }

  rows
}
