import ./party { Message, Party }
import ./scoring { Scoring }
import ./weave { Seat, weave }

pub fn seats_for(messages: [Message]) -> List<Seat> {
  var party = Party()
  for message in messages { _ = party.add("", message) }
  weave(party.guests, Scoring {})
}
