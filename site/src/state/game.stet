// The party and its scoring, which are saved in the browser, and all that follows from them.
import json { Json }
import storage
import widgets/dialog
import widgets/toasts
import /site/src/drawing/dye { dye }
import /site/src/rules/party { Message, Name, Party }
import /site/src/rules/samples { Sample }
import /site/src/rules/scoring { Item, Price, Scoring }
import /site/src/rules/weave { crowned, weave }

pub data Game { party: Party, scoring: Scoring = Scoring {} }
pub Game is Json

// Another tab may have brought a different game to the table, so its changes end any Undo.
live saved =
  storage.slot("game", Game { party: Sample.dispatch.party() }, on.outside_change: end_undos())

// A place that's kept doesn't go by its guest's id, since a newcomer may be given that.
type Place = taken(id: Int) | kept(departure: Int)

// The guests' places in order, with those of any who have left still among them, for Undo.
var places = List<Place>()
var departures = 0

pub live party = @saved.value.party
pub live scoring = @saved.value.scoring
pub live seats = weave(@party.guests, @scoring)
pub live hues = dye(@seats)
pub live winners = crowned(@seats)

// The one way to replace the game. It asks first if that would erase something that people made,
// and returns false if they decline.
pub fn offer(next: Game) -> Bool {
  @saved.read_again()
  if would_erase_work(@saved.value, next) {
    detail = "This can't be undone. To keep it as it is, cancel and copy its link first."
    if not await dialog.confirm("Replace the game on the table?", detail, accept: "Replace") {
      return false
    }
  }

  // A guest who left the old game mustn't be put back into this one.
  end_undos()
  @saved.set(next)
  true
}

fn would_erase_work(current: Game, next: Game) -> Bool {
  is_typed = current.party.guests.any(guest => guest.name != "" or guest.message != "")
    and Sample.all.all(sample => sample.party() != current.party)
  (is_typed and next.party != current.party)
    or (current.scoring != Scoring {} and next.scoring != current.scoring)
}

pub fn set_price(item: Item, price: Price) {
  @saved.change(game => match item {
    :letter => game.scoring.letter = price
    :sound => game.scoring.sound = price
    :gap => game.scoring.gap = price
    :stray => game.scoring.stray = price
  })
}

pub fn reset_prices() { @saved.change(game => game.scoring = Scoring {}) }

pub fn add_guest() -> Int? {
  id = try @saved.change(game => game.party.add("", ""))
  @places.push(:taken(id))
  id
}

pub fn rename(id: Int, name: Name) { @saved.change(game => game.party.rename(id, name)) }

pub fn retell(id: Int, message: Message) { @saved.change(game => game.party.retell(id, message)) }

pub fn move_guest(id: Int, to: Size) { @saved.change(game => game.party.move(id, to)) }

pub action remove_guest(id: Int) {
  overlap if running

  position = @party.position_of(id) else return
  guest = copy @party.guests[position]
  ids = @party.guests.map(it => Place.taken(it.id))
  if @places.filter(it => ids.has(it)) != ids { @places = ids }
  @departures += 1
  kept = Place.kept(@departures)
  change_place(:taken(id), kept)
  @saved.change(game => game.party.remove(id))
  if not await toasts.show_with_button("{guest.title()} left the table.", "Undo") { return }

  seat = seat_of(kept) else position
  if @saved.change(game => game.party.put_back(guest, seat)) {
    if @party.guests.get(seat) is some(back) { change_place(kept, :taken(back.id)) }
  } else {
    toasts.show("There's no seat left for {guest.title()}.", kind: :warning)
  }
}

// It's none if the table has been rearranged, and `places` has begun again without that place.
fn seat_of(place: Place) -> Size? {
  @places[..try @places.find(place)].count(other => other is :taken(_))
}

fn change_place(from: Place, to: Place) {
  @places = @places.map(place => if place == from { to } else { place })
}

fn end_undos() {
  remove_guest.stop()
  @places.clear()
}
