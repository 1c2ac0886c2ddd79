// The round that's on show, and its threads.
import /site/src/drawing/dye { dye }
import /site/src/rules/weave { crowned, weave }
import ./game

// Its id, or none for the latest round.
var chosen: Int? = none

// Rounds are numbered from 1, by their order.
pub live number =
  (game.evening.rounds.find_where(it => it.id == @chosen) else game.round_count - 1) + 1

pub live round = game.evening.rounds[@number - 1]
pub live party = @round.party
pub live seats = weave(@party.guests, game.scoring)
pub live hues = dye(@seats)
pub live winners = crowned(@seats)

pub fn choose(round_id: Int) { @chosen = round_id }

pub fn choose_latest() { @chosen = none }
