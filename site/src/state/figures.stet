// The evening's figures. Weaving every round is slow, so it's only done while they're on screen,
// and only for the rounds that have changed since they last were.
import /site/src/rules/tally { Sheet, leaders, sheet_for, tally }
import ./game

var known = List<Sheet>()

// One for each round, in order.
pub live sheets = game.evening.rounds.map(round => sheet_for(round.party, game.scoring, @known))
pub live totals = tally(game.evening.guests(), @sheets.flat_map(sheet => sheet.scores))
pub live leading = leaders(@totals)

// It's the views that call this, since a task here would weave the rounds at every keystroke.
pub fn remember() { @known = @sheets }
