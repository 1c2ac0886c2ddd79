// The evening and its scoring, which are saved in the browser.
import json { Json }
import storage
import /site/src/rules/evening { Evening }
import /site/src/rules/party { Party }
import /site/src/rules/samples { Sample }
import /site/src/rules/scoring { Item, Price, Scoring }
import ./undo

pub data Game { evening: Evening, scoring: Scoring = Scoring {} }

pub Game is Json {
  is_saved = true
  version = 2
  fn upgrade(take old: GameV1) -> Game { Game(old.party, scoring: old.scoring) }
}

// What was saved, and put in links, before there were evenings.
data GameV1 { party: Party, scoring: Scoring = Scoring {} }
pub GameV1 is Json

pub fn Game.new(party: Party, scoring: Scoring = Scoring {}) -> Game {
  Game { evening: Evening(party), scoring }
}

// Another tab may have brought a different game to the table, so its changes end any Undo.
live saved = storage.slot("game", Game(Sample.dispatch.party()), on.outside_change: undo.end_all())

// All of the game, as a link holds it.
pub live whole = @saved.value

pub live evening = @saved.value.evening
pub live round_count = @evening.rounds.size
pub live scoring = @saved.value.scoring

pub fn read_again() { @saved.read_again() }

// Edits the newest saved game, even if this tab hasn't yet heard of it.
pub fn change<R: Owned>(make_change: pure fn(edit Game) -> R) -> R { @saved.change(make_change) }

pub fn set(game: Game) { @saved.set(game) }

pub fn set_price(item: Item, price: Price) {
  @saved.change(game => match item {
    :letter => game.scoring.letter = price
    :sound => game.scoring.sound = price
    :gap => game.scoring.gap = price
    :stray => game.scoring.stray = price
  })
}

pub fn reset_prices() { @saved.change(game => game.scoring = Scoring {}) }
