// Adds up the standings of an evening's rounds, and finds who leads.
import fields
import ./party { Guest, Party }
import ./scoring { Scoring }
import ./standings { standings }
import ./weave { Seat, crowned, weave }

// One row of one round's standings.
pub data Score { id: Int, is_crowned: Bool, blame: Int, invention: Int }

pub data Total { id: Int, name: Text, rounds: Int, crowns: Int, blame: Int, invention: Int }
pub Total is fields.Fields

// A round's scores, along with all that they depend on, so that they can be used again. That leaves
// out the names, or typing one would weave every round afresh.
pub type Sheet { guests: List<Guest>, scoring: Scoring, pub readonly scores: List<Score> }
  claim @scores == scores_for(@guests, @scoring)

// It weaves the round, unless one of the `known` sheets will do.
pub fn sheet_for(party: Party, scoring: Scoring, known: [Sheet]) -> Sheet {
  claim result.scores == scores_for(party.guests.map(it => Guest { ..it, name: "" }), scoring)

  guests = party.guests.map(it => Guest { ..it, name: "" })
  known.first_where(sheet => sheet.guests == guests and sheet.scoring == scoring)
    else Sheet { guests, scoring, scores: scores_for(guests, scoring) }
}

fn scores_for(guests: [Guest], scoring: Scoring) -> List<Score> {
  scores_in(weave(guests, scoring))
}

fn scores_in(seats: [Seat]) -> List<Score> {
  claim if standings(seats) returns rows and crowned(seats) returns winners {
    result.size == rows.size and every at, score in result {
      score.id == seats[at + 1].guest.id
        and score.is_crowned == winners.has(at + 1)
        and score.blame == rows[at].blame
        and score.invention == rows[at].invention
    }
  }

  champions = crowned(seats)
  standings(seats).map(row => Score {
    id: seats[row.seat].guest.id,
    is_crowned: champions.any(at => at == row.seat),
    blame: row.blame,
    invention: row.invention,
  })
}

// `guests` and `scores` are those of all the rounds together.
pub fn tally(guests: [Guest], scores: [Score]) -> List<Total> {
  // Everyone has one row, and nobody else has any.
  claim every guest in guests { result.count(total => total.id == guest.id) == 1 }
  claim every total in result {
    guests.any(it => it.id == total.id and it.title() == total.name)
  }

  claim every total in result { adds_up(total, scores) }
  claim every at in 1..result.size { not is_ahead(result[at], result[at - 1]) }

  var totals = List<Total>()
  for guest in guests {
    if totals.all(total => total.id != guest.id) { totals.push(total_of(guest, scores)) }
  }

  totals.sort_by(total => (-total.crowns, -total.invention))
  totals
}

spec fn adds_up(total: Total, scores: [Score]) -> Bool {
  total.rounds == scores.count(it => it.id == total.id)
    and total.crowns == scores.count(it => it.id == total.id and it.is_crowned)
    and total.blame == scores.sum(it => if it.id == total.id { it.blame } else { 0 })
    and total.invention == scores.sum(it => if it.id == total.id { it.invention } else { 0 })
}

spec fn is_ahead(one: Total, other: Total) -> Bool {
  one.crowns > other.crowns or (one.crowns == other.crowns and one.invention > other.invention)
}

fn total_of(guest: Guest, scores: [Score]) -> Total {
  claim result.id == guest.id and result.name == guest.title() and adds_up(result, scores)

  own = scores.filter(score => score.id == guest.id)
  Total {
    id: guest.id,
    name: guest.title(),
    rounds: own.size,
    crowns: own.count(score => score.is_crowned),
    blame: own.sum(score => score.blame),
    invention: own.sum(score => score.invention),
  }
}

// Any who are level share the lead. With no crowns, nobody leads.
pub fn leaders(totals: [Total]) -> List<Total> {
  claim result
    == totals.filter(it => it.crowns > 0 and totals.all(other => not is_ahead(other, it)))

  // A crown is never won in vain.
  claim result.is_empty() == totals.all(total => total.crowns <= 0)

  best = totals.max_by(total => (total.crowns, total.invention)) else return []
  totals.filter(it => it.crowns > 0 and it.crowns == best.crowns and it.invention == best.invention)
}
