// Brings the unfinished round to the table, and deletes a finished one.
import widgets/dialog
import widgets/toasts
import /site/src/rules/party { Party }
import ./game { Game }
import ./playback
import ./replacing
import ./shown
import ./undo
import ./unfinished

// Reveals the unfinished round and plays it. If it isn't revealed, as when people keep the game on
// the table, this returns false and leaves it as it was.
pub fn finish() -> Bool {
  party = unfinished.unveil() else return false
  is_on_the_table = if unfinished.is_next_round {
    add(party)
  } else {
    await replacing.offer(Game(party, scoring: game.scoring))
  }

  if not is_on_the_table { return false }
  unfinished.discard()
  playback.play_from_start()
  true
}

// Puts it on show. Returns false if the evening is full.
fn add(party: Party) -> Bool {
  if not game.change(it => it.evening.add_round(party)) {
    toasts.show("The evening is full. Delete a round to make room for this one.", kind: :warning)
    return false
  }

  shown.choose_latest()
  true
}

// Deletes the round that's on show. It asks first, and returns false if they decline.
pub fn delete() -> Bool {
  doomed = copy shown.round
  question = "Delete round {shown.number}?"
  detail = "Its words and figures go, and the other rounds stay. This can't be undone."
  if not await dialog.confirm(question, detail, accept: "Delete", is_destructive: true) {
    return false
  }

  // While the question was open, another tab may have put something else under that id.
  game.change(it => if it.evening.rounds.has(doomed) { it.evening.delete_round(doomed.id) })
  if game.evening.position_of(doomed.id) is not none {
    toasts.show("Another tab has changed the evening, so the round wasn't deleted.", kind: :warning)
    return false
  }

  undo.forget_round(doomed.id)
  shown.choose_latest()
  true
}
