import ./party { Message, Party }
import ./scoring { Scoring }
import ./weave { Seat, weave }

pub fn seats_for(messages: [Message], scoring: Scoring = Scoring {}) -> List<Seat> {
  var party = Party()
  for message in messages { _ = party.add("", message) }
  weave(party.guests, scoring)
}

// For generated games. These run into each other in many ways.
pub type Syllable = a | an | ice | nice | mice | fine | vine | to | do | get | her | together
pub type Line = List<Syllable> where 1 <= it.size <= 4

pub fn message_of(line: Line) -> Message { line.map(it => it.name).join(" ") }
