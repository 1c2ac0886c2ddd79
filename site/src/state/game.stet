// The party and its scoring, which are saved in the browser, and all that follows from them.
import json { Json }
import storage
import widgets/dialog
import widgets/toasts
import /site/src/drawing/dye { dye }
import /site/src/rules/party { Message, Name, Party }
import /site/src/rules/samples { Sample }
import /site/src/rules/scoring { Item, Price, Scoring }
import /site/src/rules/weave { crowned, weave }

pub data Game { party: Party, scoring: Scoring = Scoring {} }
pub Game is Json

// Another tab may have brought a different game to the table, so its changes end any Undo.
live saved = storage.slot(
  "game",
  Game { party: Sample.dispatch.party() },
  on.outside_change: remove_guest.stop(),
)

// The guests' ids in order, with those who have left still among them, for Undo.
var places = List<Int>()

pub live party = @saved.value.party
pub live scoring = @saved.value.scoring
pub live seats = weave(@party.guests, @scoring)
pub live hues = dye(@seats)
pub live winners = crowned(@seats)

// The one way to replace the game. It asks first if that would erase something that people made,
// and returns false if they decline.
pub fn offer(next: Game) -> Bool {
  @saved.read_again()
  if would_erase_work(@saved.value, next) {
    detail = "This can't be undone. To keep it as it is, cancel and copy its link first."
    if not await dialog.confirm("Replace the game on the table?", detail, accept: "Replace") {
      return false
    }
  }

  // A guest who left the old game mustn't be put back into this one.
  remove_guest.stop()
  @saved.set(next)
  true
}

fn would_erase_work(current: Game, next: Game) -> Bool {
  is_typed = current.party.guests.any(guest => guest.name != "" or guest.message != "")
    and Sample.all.all(sample => sample.party() != current.party)
  (is_typed and next.party != current.party)
    or (current.scoring != Scoring {} and next.scoring != current.scoring)
}

pub fn set_price(item: Item, price: Price) {
  @saved.change(game => match item {
    :letter => game.scoring.letter = price
    :sound => game.scoring.sound = price
    :gap => game.scoring.gap = price
    :stray => game.scoring.stray = price
  })
}

pub fn reset_prices() { @saved.change(game => game.scoring = Scoring {}) }

pub fn add_guest() -> Int? { @saved.change(game => game.party.add("", "")) }

pub fn rename(id: Int, name: Name) { @saved.change(game => game.party.rename(id, name)) }

pub fn retell(id: Int, message: Message) { @saved.change(game => game.party.retell(id, message)) }

pub fn move_guest(id: Int, to: Size) { @saved.change(game => game.party.move(id, to)) }

pub action remove_guest(id: Int) {
  overlap if running

  position = @party.position_of(id) else return
  guest = copy @party.guests[position]
  ids = @party.guests.map(it => it.id)
  if @places.filter(it => ids.has(it)) != ids { @places = ids }
  @saved.change(game => game.party.remove(id))
  if not await toasts.show_with_button("{guest.title()} left the table.", "Undo") { return }

  seat = seat_kept_for(id) else position
  if not @saved.change(game => game.party.put_back(guest, seat)) {
    toasts.show("There's no seat left for {guest.title()}.", kind: :warning)
  }
}

// It's none if the table has been rearranged, and `places` has begun again without them.
fn seat_kept_for(id: Int) -> Size? {
  @places[..try @places.find(id)].count(other => @party.position_of(other) is not none)
}
