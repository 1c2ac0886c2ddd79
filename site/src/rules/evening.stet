// The rounds of an evening, in the order that they were played. A guest has the same id in each.
must not panic

import json { Json }
import ./party { Guest, Message, Name, Party, is_moved, most_guests, unused_id }

pub const most_rounds = 12

// A round keeps its id when an earlier one is deleted, so an edit can't land in the wrong one.
pub data Round { key id: Int, party: Party }

pub type Evening { pub readonly rounds: List<Round> }
  claim 1 <= @rounds.size <= most_rounds
  // allow(slow-guard): The claim above keeps the list short.
  claim every later in 0..@rounds.size {
    every earlier in 0..later { @rounds[earlier].id != @rounds[later].id }
  }
  // Everyone has one name all evening.
  // allow(slow-guard): There are at most 144 seats.
  claim every one in @rounds {
    every other in @rounds { agree_on_names(one.party, other.party) }
  }

pub Evening is Json

fn agree_on_names(one: Party, other: Party) -> Bool {
  one.guests.all(guest => other.guests.all(it => it.id != guest.id or it.name == guest.name))
}

pub fn Evening.new(party: Party) -> Evening {
  claim result.parties() == [party]

  Evening { rounds: [Round { id: 1, party }] }
}

pub fn Evening.latest(self) -> read Round { @rounds[@rounds.size - 1] }

pub fn Evening.parties(self) -> List<Party> { @rounds.map(round => round.party) }

// Each guest is here once for every round that they're in.
pub fn Evening.guests(self) -> List<Guest> { @rounds.flat_map(round => round.party.guests) }

pub fn Evening.guest_ids(self) -> List<Int> { @guests().map(guest => guest.id) }

pub fn Evening.position_of(self, round_id: Int) -> Size? {
  @rounds.find_where(round => round.id == round_id)
}

pub fn Evening.is_full(self) -> Bool { @rounds.size == most_rounds }

// Returns false if the evening is full. Those who are in it already keep the names that they have.
pub fn Evening.add_round(edit self, party: Party) -> Bool {
  claim result == (old @rounds.size < most_rounds)
  claim if result {
    @rounds.size == old @rounds.size + 1
      and @rounds[..old @rounds.size] == old @rounds
      and @latest().party.guests == party.guests.map(it => it.named_as_in((old self).guests()))
  } else {
    self == old self
  }

  if @is_full() { return false }
  id = unused_id(@rounds.map(round => round.id))
  @rounds.push(Round { id, party: party.named_as_in(@guests()) })
  true
}

// The only round is never deleted.
pub fn Evening.delete_round(edit self, round_id: Int) {
  claim @rounds == (old @rounds).filter(round => round.id != round_id or old @rounds.size == 1)

  if @rounds.size > 1 and @position_of(round_id) is some(at) { _ = @rounds.remove(at) }
}

pub fn Evening.rename(edit self, id: Int, name: Name) {
  claim @rounds.size == old @rounds.size
  claim every at, before in old @rounds {
    renamed = before.party.guests.map(it => if it.id == id { Guest { ..it, name } } else { it })
    @rounds[at].id == before.id and @rounds[at].party.guests == renamed
  }

  for edit round in @rounds { round.party.rename(id, name) }
}

spec fn spares_the_others(before: Evening, after: Evening, round_id: Int) -> Bool {
  after.rounds.size == before.rounds.size and every at, round in before.rounds {
    after.rounds[at].id == round.id and (round.id == round_id or after.rounds[at] == round)
  }
}

spec fn has_a_seat(evening: Evening, round_id: Int) -> Bool {
  any round in evening.rounds {
    round.id == round_id and round.party.guests.size < most_guests
  }
}

// Each of these does nothing if its round has gone, as it may have in another tab.

// Returns the newcomer's id, or none if there's no seat. `away` has the ids of people who may be in
// no round now, but could yet come back.
pub fn Evening.add_guest(edit self, round_id: Int, away: [Int]) -> Int? {
  claim spares_the_others(old self, self, round_id)
  claim (result is not none) == has_a_seat(old self, round_id)
  claim if result is some(id) {
    not away.has(id) and every at, before in old @rounds {
      newcomers = if before.id == round_id { [Guest { id, name: "", message: "" }] } else { [] }
      @rounds[at].party.guests == before.party.guests + newcomers
        and before.party.guests.all(it => it.id != id)
    }
  } else {
    self == old self
  }

  elsewhere = @guest_ids() + away
  @rounds[try @position_of(round_id)].party.add("", "", elsewhere: elsewhere)
}

pub fn Evening.retell(edit self, round_id: Int, id: Int, message: Message) {
  claim spares_the_others(old self, self, round_id)
  claim every at, before in old @rounds {
    retold = before.party.guests.map(it => if it.id == id { Guest { ..it, message } } else { it })
    before.id != round_id or @rounds[at].party.guests == retold
  }

  if @position_of(round_id) is some(at) { @rounds[at].party.retell(id, message) }
}

pub fn Evening.move(edit self, round_id: Int, id: Int, to: Size) {
  claim spares_the_others(old self, self, round_id)
  claim every at, before in old @rounds {
    before.id != round_id or is_moved(before.party.guests, @rounds[at].party.guests, id, to)
  }

  if @position_of(round_id) is some(at) { @rounds[at].party.move(id, to) }
}

pub fn Evening.remove(edit self, round_id: Int, id: Int) {
  claim spares_the_others(old self, self, round_id)
  claim every at, before in old @rounds {
    before.id != round_id
      or @rounds[at].party.guests == before.party.guests.filter(it => it.id != id)
  }

  if @position_of(round_id) is some(at) { @rounds[at].party.remove(id) }
}

// Returns false if there's no seat.
pub fn Evening.put_back(edit self, round_id: Int, guest: Guest, to: Size) -> Bool {
  claim spares_the_others(old self, self, round_id)
  claim result == has_a_seat(old self, round_id)
  claim result or self == old self
  claim every at, before in old @rounds {
    if result and before.id == round_id {
      (guests, seat) = (@rounds[at].party.guests, min(to, before.party.guests.size))
      guests.get(seat) is some(back)
        and back.message == guest.message
        and (back.id == guest.id or before.party.guests.any(it => it.id == guest.id))
        and (back.name == guest.name or (old self).guests().any(it => it.id == guest.id))
        and guests.without(seat) == before.party.guests
    }
  }

  at = @position_of(round_id) else return false
  (back, elsewhere) = (guest.named_as_in(@guests()), @guest_ids())
  @rounds[at].party.put_back(back, to, elsewhere: elsewhere)
}
