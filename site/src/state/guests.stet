// Edits the guests of the round that's on show.
import widgets/toasts
import /site/src/rules/party { Guest, Message, Name }
import ./game
import ./shown
import ./undo { Departure }
import ./unfinished

pub fn add() -> Int? {
  (round_id, away) = (shown.round.id, unfinished.ids_in_use())
  id = try game.change(it => it.evening.add_guest(round_id, away))
  undo.note_newcomer(round_id, id)
  id
}

// A new name holds in every round.
pub fn rename(id: Int, name: Name) {
  game.change(it => it.evening.rename(id, name))
  unfinished.rename(id, name)
  undo.note_name(id, name)
}

pub fn retell(id: Int, message: Message) {
  round_id = shown.round.id
  game.change(it => it.evening.retell(round_id, id, message))
}

pub fn move(id: Int, to: Size) {
  round_id = shown.round.id
  game.change(it => it.evening.move(round_id, id, to))
}

// Offers Undo for as long as its toast lasts.
pub action remove(id: Int) {
  overlap if running

  round_id = shown.round.id
  seat = shown.party.position_of(id) else return
  title = shown.party.guests[seat].title()
  departure = undo.note_departure(shown.round, seat)
  game.change(it => it.evening.remove(round_id, id))

  // Saving may have brought news of another tab's change.
  if not undo.is_offered(departure) { return }
  is_undone = await race(
    () => toasts.show_with_button("{title} left the table.", "Undo"),
    () => {
      await until not undo.is_offered(departure) or game.evening.position_of(round_id) is none
      false
    },
  )

  // This ends the Undo if another tab has made a change that this one hasn't heard of.
  game.read_again()
  guest = undo.end(departure) else return
  if is_undone { put_back(guest, departure) }
}

fn put_back(guest: Guest, departure: Departure) {
  seat = undo.seat_for(departure)
  if game.change(it => it.evening.put_back(departure.round_id, guest, seat)) {
    undo.note_return(departure)
  } else {
    toasts.show("There's no seat left for {guest.title()}.", kind: :warning)
  }
}
