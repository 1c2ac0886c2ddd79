// Remembers the guests who have been removed, and where each would sit, for as long as they can be
// put back. It never changes the game itself, so it has to be told who comes and goes.
import /site/src/rules/evening { Round }
import /site/src/rules/party { Guest, Name }

// One removal of one guest from one round. It has a number of its own, since a later newcomer may
// be given the guest's id.
pub data Departure { number: Int, round_id: Int, guest_id: Int, seat: Size }

// A place is kept for a guest who has left, so that several can return in any order.
type Place = taken(guest_id: Int) | kept(departure: Int)

// Each round's places in order, by the round's id.
var places = Map<Int, List<Place>>()
var departure_count = 0

// Those who can still be put back, by the number of their departure.
var absent = Map<Int, Guest>()

pub live absent_ids = @absent.values().map(guest => guest.id)

pub fn is_offered(departure: Departure) -> Bool { @absent.has(departure.number) }

// `round` still has the guest in that seat.
pub fn note_departure(round: Round, seat: Size) -> Departure {
  // If the guests have changed seats since their places were noted, the kept places no longer lie
  // between the same neighbors, so the places start again from the table as it is.
  seated = round.party.guests.map(it => Place.taken(it.id))
  if places_in(round.id).filter(it => seated.has(it)) != seated { @places[round.id] = seated }

  guest = round.party.guests[seat]
  @departure_count += 1
  @absent[@departure_count] = guest
  change_place(round.id, :taken(guest.id), :kept(@departure_count))
  Departure { number: @departure_count, round_id: round.id, guest_id: guest.id, seat }
}

// The seat of the guest's kept place. If the places have started again without it, it's the seat
// that they left.
pub fn seat_for(departure: Departure) -> Size {
  order = places_in(departure.round_id)
  at = order.find(:kept(departure.number)) else return departure.seat
  order[..at].count(place => place is :taken(_))
}

pub fn note_return(departure: Departure) {
  change_place(departure.round_id, :kept(departure.number), :taken(departure.guest_id))
}

// Without a place, a newcomer would look like a change of seats.
pub fn note_newcomer(round_id: Int, id: Int) {
  @places.get_or_insert(round_id, []).push(:taken(id))
}

pub fn note_name(id: Int, name: Name) {
  for _, edit guest in @absent {
    if guest.id == id { guest.name = name }
  }
}

// A later round may be given the same id, and mustn't inherit these places.
pub fn forget_round(round_id: Int) { _ = @places.swap_remove(round_id) }

// Returns the guest under their newest name, or none if their Undo had already ended.
pub fn end(departure: Departure) -> Guest? { @absent.swap_remove(departure.number) }

pub fn end_all() {
  @places.clear()
  @absent.clear()
}

fn places_in(round_id: Int) -> List<Place> { @places.get(round_id) else [] }

fn change_place(round_id: Int, from: Place, to: Place) {
  @places[round_id] = places_in(round_id).map(place => if place == from { to } else { place })
}
