// The evening and its scoring, which are saved in the browser, and all that follows from them.
import json { Json }
import storage
import widgets/dialog
import widgets/toasts
import /site/src/drawing/dye { dye }
import /site/src/rules/evening { Evening }
import /site/src/rules/party { Guest, Message, Name, Party }
import /site/src/rules/samples { Sample }
import /site/src/rules/scoring { Item, Price, Scoring }
import /site/src/rules/weave { crowned, weave }

pub data Game { evening: Evening, scoring: Scoring = Scoring {} }

pub Game is Json {
  is_saved = true
  version = 2
  fn upgrade(take old: GameV1) -> Game { Game(old.party, scoring: old.scoring) }
}

// What was saved, and put in links, before there were evenings.
data GameV1 { party: Party, scoring: Scoring = Scoring {} }
pub GameV1 is Json

pub fn Game.new(party: Party, scoring: Scoring = Scoring {}) -> Game {
  Game { evening: Evening(party), scoring }
}

// Another tab may have brought a different game to the table, so its changes end any Undo.
live saved = storage.slot("game", Game(Sample.dispatch.party()), on.outside_change: end_undos())

// A place that's kept doesn't go by its guest's id, since a newcomer may be given that later.
type Place = taken(id: Int) | kept(departure: Int)

// The guests' places in order, with those of any who have left still among them, for Undo.
var places = List<Place>()
var departures = 0

// Those who can still be put back, by their departure.
var absent = Map<Int, Guest>()

pub live evening = @saved.value.evening
pub live round = @evening.latest()
pub live party = @round.party
pub live scoring = @saved.value.scoring
pub live seats = weave(@party.guests, @scoring)
pub live hues = dye(@seats)
pub live winners = crowned(@seats)

// The one way to replace the game. It asks first if that would erase something that people made,
// and returns false if they decline.
pub fn offer(next: Game) -> Bool {
  @saved.read_again()
  if would_erase_work(@saved.value, next) {
    detail = "This can't be undone. To keep it as it is, cancel and copy its link first."
    if not await dialog.confirm("Replace the game on the table?", detail, accept: "Replace") {
      return false
    }
  }

  // A guest who left the old game mustn't be put back into this one.
  end_undos()
  @saved.set(next)
  true
}

fn would_erase_work(current: Game, next: Game) -> Bool {
  parties = current.evening.parties()
  is_typed = current.evening.guests().any(guest => guest.name != "" or guest.message != "")
    and Sample.all.all(sample => parties != [sample.party()])
  (is_typed and next.evening.parties() != parties)
    or (current.scoring != Scoring {} and next.scoring != current.scoring)
}

pub fn set_price(item: Item, price: Price) {
  @saved.change(game => match item {
    :letter => game.scoring.letter = price
    :sound => game.scoring.sound = price
    :gap => game.scoring.gap = price
    :stray => game.scoring.stray = price
  })
}

pub fn reset_prices() { @saved.change(game => game.scoring = Scoring {}) }

pub fn add_guest() -> Int? {
  (round_id, away) = (@round.id, @absent.values().map(guest => guest.id))
  id = try @saved.change(game => game.evening.add_guest(round_id, away))
  @places.push(:taken(id))
  id
}

pub fn rename(id: Int, name: Name) { @saved.change(game => game.evening.rename(id, name)) }

pub fn retell(id: Int, message: Message) {
  round_id = @round.id
  @saved.change(game => game.evening.retell(round_id, id, message))
}

pub fn move_guest(id: Int, to: Size) {
  round_id = @round.id
  @saved.change(game => game.evening.move(round_id, id, to))
}

pub action remove_guest(id: Int) {
  overlap if running

  round_id = @round.id
  position = @party.position_of(id) else return
  leaver = copy @party.guests[position]
  ids = @party.guests.map(it => Place.taken(it.id))
  if @places.filter(it => ids.has(it)) != ids { @places = ids }
  @departures += 1
  (departure, kept) = (@departures, Place.kept(@departures))
  @absent[departure] = leaver
  change_place(:taken(id), kept)
  @saved.change(game => game.evening.remove(round_id, id))
  is_undone = await toasts.show_with_button("{leaver.title()} left the table.", "Undo")
  guest = @absent.swap_remove(departure) else return
  if not is_undone { return }

  seat = seat_of(kept) else position
  if @saved.change(game => game.evening.put_back(round_id, guest, seat)) {
    if @party.guests.get(seat) is some(back) { change_place(kept, :taken(back.id)) }
  } else {
    toasts.show("There's no seat left for {guest.title()}.", kind: :warning)
  }
}

// It's none if the table has been rearranged, and `places` has begun again without that place.
fn seat_of(place: Place) -> Size? {
  @places[..try @places.find(place)].count(other => other is :taken(_))
}

fn change_place(from: Place, to: Place) {
  @places = @places.map(place => if place == from { to } else { place })
}

fn end_undos() {
  remove_guest.stop()
  @places.clear()
  @absent.clear()
}
