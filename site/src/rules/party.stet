// The guests, in the order that the whisper reached them.
must not panic

import json { Json }
import unicode

// These limits keep the table readable, and quick enough to weave again at every keystroke.
pub const most_guests = 12
pub const longest_name = 16
pub const longest_message = 140

pub type Name = Text where it.char_count() <= longest_name
pub type Message = Text where it.char_count() <= longest_message

// The first guest's message is what they whispered. Everyone else's is what they heard.
pub data Guest { key id: Int, name: Name, message: Message }

pub fn Guest.title(self) -> Text {
  name = unicode.trim(@name)
  if name.is_empty() { "Guest {@id}" } else { name }
}

// The same guest, under any name that they've been given since.
pub fn Guest.named_as_in(self, others: [Guest]) -> Guest {
  Guest { ..self, name: others.first_where(it => it.id == @id)?.name else @name }
}

pub type Party { pub readonly guests: List<Guest> }
  claim @guests.size <= most_guests
  // allow(slow-guard): The claim above keeps the list short.
  claim every later in 0..@guests.size {
    every earlier in 0..later { @guests[earlier].id != @guests[later].id }
  }

pub Party is Json

pub fn Party.new() -> Party { Party { guests: [] } }

// Seats each name with its message, or gives none if there are too many.
pub fn Party.seating(lines: [(Name, Message)]) -> Party? {
  claim (result is none) == (lines.size > most_guests)
  claim if result is some(seated) { seated.lines() == lines }

  var party = Party()
  for (name, message) in lines { _ = try party.add(name, message) }
  party
}

pub fn Party.lines(self) -> List<(Name, Message)> {
  @guests.map(guest => (guest.name, guest.message))
}

pub fn Party.named_as_in(self, others: [Guest]) -> Party {
  claim result.guests == @guests.map(guest => guest.named_as_in(others))

  Party { guests: @guests.map(guest => guest.named_as_in(others)) }
}

// The same guests in the same order round the table, with nothing typed. They start just after the
// given seat, if there is one.
pub fn Party.starting_after(self, seat: Size?) -> Party {
  proved require (seat else -1) < @guests.size
  claim result.guests.size == @guests.size
  claim every at, guest in result.guests {
    guest == Guest { ..@guests[(at + (seat else -1) + 1) % @guests.size], message: "" }
  }

  first = (seat else -1) + 1
  Party { guests: (@guests[first..] + @guests[..first]).map(it => Guest { ..it, message: "" }) }
}

pub fn Party.is_full(self) -> Bool { @guests.size == most_guests }

pub fn Party.ids(self) -> List<Int> { @guests.map(guest => guest.id) }

// Returns the new guest's id, or none if the table is full. `elsewhere` has the ids of people who
// may not be at this table, so that a newcomer is never taken for one of them.
pub fn Party.add(edit self, name: Name, message: Message, elsewhere: [Int] = []) -> Int? {
  claim (result is none) == (old @guests.size == most_guests)
  claim if result is some(new_id) {
    @guests == old @guests + [Guest { id: new_id, name, message }] and not elsewhere.has(new_id)
  } else {
    @guests == old @guests
  }

  if @is_full() { return none }
  id = unused_id(@ids() + elsewhere)
  @guests.push(Guest { id, name, message })
  id
}

// Seats a guest who had left, under the same id if that's still free. Returns false if the table is
// full.
pub fn Party.put_back(edit self, guest: Guest, to: Size, elsewhere: [Int] = []) -> Bool {
  claim result == (old @guests.size < most_guests)
  claim if result {
    seat = min(to, old @guests.size)
    @guests.get(seat) is some(back)
      and (back.name, back.message) == (guest.name, guest.message)
      and (back.id == guest.id or (old @guests).any(it => it.id == guest.id))
      and (back.id == guest.id or not elsewhere.has(back.id))
      and @guests.without(seat) == old @guests
  } else {
    @guests == old @guests
  }

  if @is_full() { return false }
  ids = @ids()
  id = if ids.has(guest.id) { unused_id(ids + elsewhere) } else { guest.id }
  @guests.insert(min(to, @guests.size), Guest { ..guest, id })
  true
}

// One more than the highest. A link can hold any ids, so if there's no such number, the lowest
// that's free.
pub fn unused_id(ids: [Int]) -> Int {
  claim not ids.has(result)

  if (ids.max() else 0).checked_add(1) is some(next) { return next }
  for id in 1..=ids.size {
    if not ids.has(id) { return id }
  }

  // The numbers that were tried account for all of the ids.
  proof pigeonhole(range_list(1, ids.size + 1), id => id, ids)
  ids.size + 1
}

// Each of these does nothing if the guest has gone, as they may have in another tab.

pub fn Party.rename(edit self, id: Int, name: Name) {
  claim @guests == (old @guests).map(it => if it.id == id { Guest { ..it, name } } else { it })

  if @position_of(id) is some(at) { @guests[at].name = name }
}

pub fn Party.retell(edit self, id: Int, message: Message) {
  claim @guests == (old @guests).map(it => if it.id == id { Guest { ..it, message } } else { it })

  if @position_of(id) is some(at) { @guests[at].message = message }
}

pub fn Party.remove(edit self, id: Int) {
  claim @guests == (old @guests).filter(it => it.id != id)

  if @position_of(id) is some(at) { _ = @guests.remove(at) }
}

pub fn Party.move(edit self, id: Int, to: Size) {
  claim is_moved(old @guests, @guests, id, to)

  guest = @guests.remove(@position_of(id) else return)
  @guests.insert(min(to, @guests.size), guest)
}

pub spec fn is_moved(before: [Guest], after: [Guest], id: Int, to: Size) -> Bool {
  if before.find_where(it => it.id == id) is some(from) {
    seat = min(to, before.size - 1)
    after.get(seat) == before[from] and after.without(seat) == before.without(from)
  } else {
    after == before
  }
}

pub fn Party.position_of(self, id: Int) -> Size? { @guests.find_where(guest => guest.id == id) }
