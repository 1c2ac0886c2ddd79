// The evening and its scoring, which are saved in the browser, and all that follows from them.
import json { Json }
import storage
import /site/src/drawing/dye { dye }
import /site/src/rules/evening { Evening }
import /site/src/rules/party { Party }
import /site/src/rules/samples { Sample }
import /site/src/rules/scoring { Item, Price, Scoring }
import /site/src/rules/weave { crowned, weave }
import ./undo

pub data Game { evening: Evening, scoring: Scoring = Scoring {} }

pub Game is Json {
  is_saved = true
  version = 2
  fn upgrade(take old: GameV1) -> Game { Game(old.party, scoring: old.scoring) }
}

// What was saved, and put in links, before there were evenings.
data GameV1 { party: Party, scoring: Scoring = Scoring {} }
pub GameV1 is Json

pub fn Game.new(party: Party, scoring: Scoring = Scoring {}) -> Game {
  Game { evening: Evening(party), scoring }
}

// Another tab may have brought a different game to the table, so its changes end any Undo.
live saved = storage.slot("game", Game(Sample.dispatch.party()), on.outside_change: undo.end_all())

// The id of the round that's on show, or none for the latest.
var chosen: Int? = none

pub live whole = @saved.value
pub live evening = @saved.value.evening
pub live round_count = @evening.rounds.size

pub live round_number =
  (@evening.rounds.find_where(it => it.id == @chosen) else @round_count - 1) + 1

pub live round = @evening.rounds[@round_number - 1]
pub live party = @round.party
pub live scoring = @saved.value.scoring
pub live seats = weave(@party.guests, @scoring)
pub live hues = dye(@seats)
pub live winners = crowned(@seats)

pub fn read_again() { @saved.read_again() }

// Edits the newest saved game, even if this tab hasn't yet heard of it.
pub fn change<R: Owned>(make_change: pure fn(edit Game) -> R) -> R { @saved.change(make_change) }

pub fn set(game: Game) { @saved.set(game) }

pub fn choose_round(id: Int) { @chosen = id }

pub fn choose_latest() { @chosen = none }

pub fn set_price(item: Item, price: Price) {
  @saved.change(game => match item {
    :letter => game.scoring.letter = price
    :sound => game.scoring.sound = price
    :gap => game.scoring.gap = price
    :stray => game.scoring.stray = price
  })
}

pub fn reset_prices() { @saved.change(game => game.scoring = Scoring {}) }

