// The guests, in the order that the whisper reached them.
import json { Json }
import unicode

// These limits keep the table readable, and quick enough to weave again at every keystroke.
pub const most_guests = 12
pub const longest_name = 16
pub const longest_message = 140

pub type Name = Text where it.char_count() <= longest_name
pub type Message = Text where it.char_count() <= longest_message

// The first guest's message is what they whispered. Everyone else's is what they heard.
pub data Guest { key id: Int, name: Name, message: Message }

pub fn Guest.title(self) -> Text {
  name = unicode.trim(@name)
  if name.is_empty() { "Guest {@id}" } else { name }
}

pub type Party { pub readonly guests: List<Guest> }
  claim @guests.size <= most_guests
  // allow(slow-guard): The claim above keeps the list short.
  claim every later in 0..@guests.size {
    every earlier in 0..later { @guests[earlier].id != @guests[later].id }
  }

pub Party is Json

pub fn Party.new() -> Party { Party { guests: [] } }

// Seats each name with its message, or gives none if there are too many.
pub fn Party.seating(lines: [(Name, Message)]) -> Party? {
  var party = Party()
  for (name, message) in lines { _ = try party.add(name, message) }
  party
}

pub fn Party.lines(self) -> List<(Name, Message)> {
  @guests.map(guest => (guest.name, guest.message))
}

pub fn Party.is_full(self) -> Bool { @guests.size == most_guests }

// Returns the new guest's id, or none if the table is full.
pub fn Party.add(edit self, name: Name, message: Message) -> Int? {
  if @is_full() { return none }
  id = (@guests.map(guest => guest.id).max() else 0) + 1
  @guests.push(Guest { id, name, message })
  id
}

// Each of these does nothing if the guest has gone, as they may have in another tab.

pub fn Party.rename(edit self, id: Int, name: Name) {
  if @position_of(id) is some(at) { @guests[at].name = name }
}

pub fn Party.retell(edit self, id: Int, message: Message) {
  if @position_of(id) is some(at) { @guests[at].message = message }
}

pub fn Party.remove(edit self, id: Int) {
  if @position_of(id) is some(at) { _ = @guests.remove(at) }
}

pub fn Party.move(edit self, id: Int, to: Size) {
  guest = @guests.remove(@position_of(id) else return)
  @guests.insert(min(to, @guests.size), guest)
}

pub fn Party.position_of(self, id: Int) -> Size? { @guests.find_where(guest => guest.id == id) }
