// The evening's figures. Weaving every round is slow, so it's only done while they're on screen,
// and only for the rounds that have changed since they last were.
import /site/src/rules/tally { Sheet, leaders, sheet_for, tally }
import ./game

var known = List<Sheet>()

// All readers share these, so two on one screen don't each weave the rounds.
live all_sheets = game.evening.rounds.map(round => sheet_for(round.party, game.scoring, @known))
live all_totals = tally(game.evening.guests(), @all_sheets.flat_map(sheet => sheet.scores))

// The only way for a view to read the figures. While they aren't wanted, there are none.
pub helper evening_figures(is_wanted: Bool = true) {
  // One for each round, in order.
  pub live sheets = if is_wanted { @all_sheets } else { [] }
  pub live totals = if is_wanted { @all_totals } else { [] }
  pub live leading = leaders(@totals)

  // This stops with its view. At the top of the file, it would weave the rounds at every keystroke.
  task save_weaving_again {
    run while is_wanted
    restart on @sheets

    @known = @sheets
  }
}
