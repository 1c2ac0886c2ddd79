// A round that's still being typed in. Its words are private, and only `unveil` gives them out.
must only panic explicitly

import json { Json }
import ./characters { has_words }
import ./party { Guest, Message, Name, Party, most_guests }
import ./weave { has_typed }

pub type Turns {
  party: Party,

  // How many guests have had their turn.
  pub readonly taken: Size,

  // How many a next round calls by name. Any others are newcomers. It's none in a new game.
  called_count: Size? = none,

  // A next round has been opened, but its guests haven't been settled by a first turn.
  pub readonly is_provisional: Bool = false,
}
  claim @party.guests.size == max(@taken, @called_count else 0)
  // Those who haven't been called have nothing typed, so they sit out if the round ends here.
  claim every at in @taken..@party.guests.size { @party.guests[at].message == "" }

pub Turns is Json {
  is_saved = true
  version = 2
  called_count as "called"
  fn upgrade(take old: Party) -> Turns { Turns { taken: old.guests.size, party: old } }
}

// All that may be shown of a guest before the reveal.
pub data Player { id: Int, title: Text, has_typed: Bool }

pub fn Turns.new() -> Turns { Turns { party: Party(), taken: 0 } }

pub fn Turns.after(latest: Party) -> Turns {
  claim result.taken == 0
    and result.called_count == latest.guests.size
    and not result.is_provisional
  claim result.party == latest.starting_after(latest.guests.find_where(has_typed))

  party = latest.starting_after(latest.guests.find_where(has_typed))
  Turns { party, taken: 0, called_count: party.guests.size }
}

pub fn Turns.provisional(latest: Party) -> Turns {
  Turns { ..Turns.after(latest), is_provisional: true }
}

pub fn Turns.is_next_round(self) -> Bool { @called_count is not none }

pub fn Turns.players(self) -> List<Player> {
  @party.guests.map(it => Player { id: it.id, title: it.title(), has_typed: has_typed(it) })
}

// Gives the words to the guest who is called, or else to a newcomer of that name. It does nothing
// if there are no words, or no seat. `elsewhere` has the ids that a newcomer mustn't be given.
pub fn Turns.seal(edit self, name: Name, message: Message, elsewhere: [Int]) {
  spec before = old @party.guests
  claim @called_count == old @called_count
  claim if has_words(message) and old @taken < most_guests {
    @taken == old @taken + 1
      and @party.guests.get(old @taken) is some(guest)
      and if before.get(old @taken) is some(called) {
        guest == Guest { ..called, message }
          and @party.guests.without(old @taken) == before.without(old @taken)
      } else {
        @party.guests == before + [Guest { id: guest.id, name, message }]
          and not elsewhere.has(guest.id)
      }
  } else {
    self == old self
  }

  if not has_words(message) { return }
  if @taken < @party.guests.size {
    @party.retell(@party.guests[@taken].id, message)
  } else {
    _ = @party.add(name, message, elsewhere: elsewhere) else return
  }

  @taken += 1
}

// Only a guest who is called can sit out.
pub fn Turns.sit_out(edit self) {
  claim self == Turns { ..old self, taken: min(old @taken + 1, old @party.guests.size) }

  if @taken < @party.guests.size { @taken += 1 }
}

// Reopens the last turn without its words. Returns the name that was typed in it, which is empty
// for a guest who was called, or none if there has been no turn.
pub fn Turns.take_back(edit self) -> Name? {
  claim (result is none) == (old @taken == 0)
  claim @taken == max(old @taken - 1, 0) and @called_count == old @called_count
  claim @party.guests[..@taken] == (old @party.guests)[..@taken]
  claim every at, guest in @party.guests {
    guest.id == (old @party.guests)[at].id and guest.name == (old @party.guests)[at].name
  }

  if @taken == 0 { return none }
  @taken -= 1
  last = copy @party.guests[@taken]
  if @taken < (@called_count else 0) {
    @party.retell(last.id, "")
    return ""
  }

  @party.remove(last.id)
  last.name
}

pub fn Turns.rename(edit self, id: Int, name: Name) {
  claim @taken == old @taken and @called_count == old @called_count
  claim @party.guests
    == (old @party.guests).map(it => if it.id == id { Guest { ..it, name } } else { it })

  @party.rename(id, name)
}

// It's none until there are two versions.
pub fn Turns.unveil(self) -> Party? {
  claim result
    == if @party.guests.count(it => has_words(it.message)) >= 2 { some(@party) } else { none }

  if @party.guests.count(has_typed) >= 2 { @party } else { none }
}
