// The evening's figures. Weaving every round is slow, so it's only done while they're on screen.
import /site/src/rules/party { Guest }
import /site/src/rules/tally { leaders, scores_in, tally }
import /site/src/rules/weave { weave }
import ./game

// The names are left out, so that typing one doesn't weave every round again.
live versions =
  game.evening.rounds.map(round => round.party.guests.map(guest => Guest { ..guest, name: "" }))

// For each round, in order.
pub live scores = @versions.map(guests => scores_in(weave(guests, game.scoring)))

pub live totals = tally(game.evening.guests(), @scores.flat_map(round => round))
pub live leading = leaders(@totals)
