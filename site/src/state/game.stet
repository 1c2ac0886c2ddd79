// The evening and its scoring, which are saved in the browser, and all that follows from them.
import json { Json }
import storage
import widgets/dialog
import widgets/toasts
import /site/src/drawing/dye { dye }
import /site/src/rules/evening { Evening }
import /site/src/rules/party { Guest, Message, Name, Party }
import /site/src/rules/samples { Sample }
import /site/src/rules/scoring { Item, Price, Scoring }
import /site/src/rules/weave { crowned, weave }
import ./round as unfinished
import ./undo { Departure }

pub data Game { evening: Evening, scoring: Scoring = Scoring {} }

pub Game is Json {
  is_saved = true
  version = 2
  fn upgrade(take old: GameV1) -> Game { Game(old.party, scoring: old.scoring) }
}

// What was saved, and put in links, before there were evenings.
data GameV1 { party: Party, scoring: Scoring = Scoring {} }
pub GameV1 is Json

pub fn Game.new(party: Party, scoring: Scoring = Scoring {}) -> Game {
  Game { evening: Evening(party), scoring }
}

// Another tab may have brought a different game to the table, so its changes end any Undo.
live saved = storage.slot("game", Game(Sample.dispatch.party()), on.outside_change: undo.end_all())

// The id of the round that's on show, or none for the latest.
var chosen: Int? = none

pub live evening = @saved.value.evening
pub live round_count = @evening.rounds.size

pub live round_number =
  (@evening.rounds.find_where(it => it.id == @chosen) else @round_count - 1) + 1

pub live round = @evening.rounds[@round_number - 1]
pub live party = @round.party
pub live scoring = @saved.value.scoring
pub live seats = weave(@party.guests, @scoring)
pub live hues = dye(@seats)
pub live winners = crowned(@seats)

pub fn read_again() { @saved.read_again() }

// The one way to replace the game. It asks first if that would erase something that people made,
// and returns false if they decline.
pub fn offer(next: Game) -> Bool {
  @saved.read_again()
  unfinished.read_again()
  loses_turns = unfinished.is_next_round and unfinished.is_begun
  if loses_turns or would_erase_work(@saved.value, next) {
    also = if loses_turns { ", and so would the unfinished one" } else { "" }
    detail = "{@round_count.with_noun("round", "rounds")} would go{also}. This can't be undone. "
      + "To keep it as it is, cancel and copy its link first."
    if not await dialog.confirm("Replace the game on the table?", detail, accept: "Replace") {
      return false
    }
  }

  // A guest who left the old game mustn't be put back into this one.
  undo.end_all()
  unfinished.discard_next_round()
  @saved.set(next)
  @chosen = none
  true
}

fn would_erase_work(current: Game, next: Game) -> Bool {
  parties = current.evening.parties()
  is_typed = current.evening.guests().any(guest => guest.name != "" or guest.message != "")
    and Sample.all.all(sample => parties != [sample.party()])
  (is_typed and next.evening.parties() != parties)
    or (current.scoring != Scoring {} and next.scoring != current.scoring)
}

// Puts it on show. Returns false if the evening is full.
pub fn add_round(party: Party) -> Bool {
  if not @saved.change(game => game.evening.add_round(party)) {
    toasts.show("The evening is full. Delete a round to make room for this one.", kind: :warning)
    return false
  }

  @chosen = none
  true
}

// The ids that a newcomer mustn't be given.
pub fn ids_in_use() -> List<Int> {
  @saved.read_again()
  unfinished.read_again()
  @evening.guest_ids() + undo.absent_ids + unfinished.ids
}

pub fn choose_round(id: Int) { @chosen = id }

// Deletes the round that's on show. It asks first, and returns false if they decline.
pub fn delete_round() -> Bool {
  doomed = copy @round
  question = "Delete round {@round_number}?"
  detail = "Its words and figures go, and the other rounds stay. This can't be undone."
  if not await dialog.confirm(question, detail, accept: "Delete", is_destructive: true) {
    return false
  }

  // While the question was open, another tab may have put something else under that id.
  @saved.change(game => if game.evening.rounds.has(doomed) { game.evening.delete_round(doomed.id) })
  if @evening.position_of(doomed.id) is not none {
    toasts.show("Another tab has changed the evening, so the round wasn't deleted.", kind: :warning)
    return false
  }

  undo.forget_round(doomed.id)
  @chosen = none
  true
}

pub fn set_price(item: Item, price: Price) {
  @saved.change(game => match item {
    :letter => game.scoring.letter = price
    :sound => game.scoring.sound = price
    :gap => game.scoring.gap = price
    :stray => game.scoring.stray = price
  })
}

pub fn reset_prices() { @saved.change(game => game.scoring = Scoring {}) }

pub fn add_guest() -> Int? {
  (round_id, away) = (@round.id, ids_in_use())
  id = try @saved.change(game => game.evening.add_guest(round_id, away))
  undo.note_newcomer(round_id, id)
  id
}

pub fn rename(id: Int, name: Name) {
  @saved.change(game => game.evening.rename(id, name))
  unfinished.rename(id, name)
  undo.note_name(id, name)
}

pub fn retell(id: Int, message: Message) {
  round_id = @round.id
  @saved.change(game => game.evening.retell(round_id, id, message))
}

pub fn move_guest(id: Int, to: Size) {
  round_id = @round.id
  @saved.change(game => game.evening.move(round_id, id, to))
}

// Offers Undo for as long as its toast lasts.
pub action remove_guest(id: Int) {
  overlap if running

  round_id = @round.id
  seat = @party.position_of(id) else return
  title = @party.guests[seat].title()
  departure = undo.note_departure(@round, seat)
  @saved.change(game => game.evening.remove(round_id, id))

  // Saving may have brought news of another tab's change.
  if not undo.is_offered(departure) { return }
  is_undone = await race(
    () => toasts.show_with_button("{title} left the table.", "Undo"),
    () => {
      await until not undo.is_offered(departure) or @evening.position_of(round_id) is none
      false
    },
  )

  // This ends the Undo if another tab has made a change that this one hasn't heard of.
  @saved.read_again()
  guest = undo.end(departure) else return
  if is_undone { put_back(guest, departure) }
}

fn put_back(guest: Guest, departure: Departure) {
  seat = undo.seat_for(departure)
  if @saved.change(game => game.evening.put_back(departure.round_id, guest, seat)) {
    undo.note_return(departure)
  } else {
    toasts.show("There's no seat left for {guest.title()}.", kind: :warning)
  }
}
