// Puts another game in place of the whole evening, as a new game, an example or a link does.
import widgets/dialog
import /site/src/rules/samples { Sample }
import /site/src/rules/scoring { Scoring }
import ./game { Game }
import ./shown
import ./undo
import ./unfinished

// The one way to replace the game. It asks first if that would erase something that people made,
// and returns false if they decline.
pub fn offer(next: Game) -> Bool {
  unfinished.read_again()
  loses_turns = unfinished.is_next_round and unfinished.is_begun
  if loses_turns or would_erase_work(game.whole, next) {
    also = if loses_turns { ", and so would the unfinished one" } else { "" }
    detail =
      "{game.round_count.with_noun("round", "rounds")} would go{also}. This can't be undone. "
        + "To keep it as it is, cancel and copy its link first."
    if not await dialog.confirm("Replace the game on the table?", detail, accept: "Replace") {
      return false
    }
  }

  // A guest who left the old game mustn't be put back into this one.
  undo.end_all()
  if unfinished.is_next_round { unfinished.discard() }
  game.set(next)
  shown.choose_latest()
  true
}

fn would_erase_work(current: Game, next: Game) -> Bool {
  parties = current.evening.parties()
  is_typed = current.evening.guests().any(guest => guest.name != "" or guest.message != "")
    and Sample.all.all(sample => parties != [sample.party()])
  (is_typed and next.evening.parties() != parties)
    or (current.scoring != Scoring {} and next.scoring != current.scoring)
}
