// A round that's still being typed in, as the device goes from guest to guest. It's saved apart
// from the evening, so that a reload or a closed dialog neither loses it nor gives it away.
import json { Json }
import storage
import widgets/dialog
import /site/src/rules/characters { has_words }
import /site/src/rules/party { Message, Name, Party, most_guests }
import /site/src/rules/turns { Turns }
import ./game
import ./undo

// What the guest who has the device has typed, and not yet passed on.
data Draft { name: Name = "", message: Message = "" }
Draft is Json

live saved_turns = storage.slot("round", Turns(), on.outside_change: end_clashing_undos())
live draft = storage.slot("draft", Draft {})

pub live name = @draft.value.name
pub live message = @draft.value.message
pub live is_next_round = @saved_turns.value.is_next_round()
pub live is_begun = @saved_turns.value.taken > 0 or @draft.value != Draft {}

// Until a next round's first turn is typed or sat out, its guests follow any edit to the latest
// round, and the copy of them in the saved turns is ignored. An earlier version of the page, in
// another tab, can begin a turn without settling them, so that's checked too.
live follows_latest_round = @saved_turns.value.is_provisional and not @is_begun

pub live players = if @follows_latest_round {
  Turns.after(game.evening.latest().party).players()
} else {
  @saved_turns.value.players()
}

// Those who have had their turn, and those of them who didn't sit it out.
pub live played = @players[..@saved_turns.value.taken].list()
pub live speakers = @played.filter(player => player.has_typed)

// Whose turn it is. It's none for a newcomer, as everyone is in a new game.
pub live called_guest = @players.get(@played.size)
pub live is_last_seat = @played.size >= most_guests - 1

// The last guest of a full table has sat out, so there's nobody to pass the device to.
pub live is_over = @played.size == most_guests

// The guest who has the device needn't pass it on for their words to count toward a reveal.
pub live has_typed = has_words(@message)
pub live can_reveal = @speakers.size + (if @has_typed { 1 } else { 0 }) >= 2

// A new game has ids of its own, which have nothing to do with the evening's.
live ids = if @is_next_round { @players.map(player => player.id) } else { [] }

// Gets ready for a next round or a new game, unless that's already unfinished. It asks before it
// discards one of the other kind, and returns false if they decline.
pub fn begin(is_next_round: Bool) -> Bool {
  read_again()
  if @is_begun {
    if is_next_round == @is_next_round { return true }
    question = "Discard the unfinished {if @is_next_round { "round" } else { "game" }}?"
    detail = "Only one round can be unfinished at a time."
    if not await dialog.confirm(question, detail, accept: "Discard", is_destructive: true) {
      return false
    }
  }

  reset(is_next_round)
  true
}

// This reads the game again too, since a next round depends on it.
pub fn read_again() {
  game.read_again()
  @saved_turns.read_again()
  @draft.read_again()
}

pub fn set_name(typed: Name) {
  settle_guests()
  @draft.change(it => it.name = typed)
}

pub fn set_message(typed: Message) {
  settle_guests()
  @draft.change(it => it.message = typed)
}

pub fn rename(id: Int, name: Name) {
  if @ids.has(id) { @saved_turns.change(turns => turns.rename(id, name)) }
}

pub fn seal() {
  if not is_still_their_turn() { return }
  (turn, elsewhere) = (copy @draft.value, ids_elsewhere())
  @saved_turns.change(turns => turns.seal(turn.name, turn.message, elsewhere))
  @draft.set(Draft {})
}

pub fn sit_out() {
  if not is_still_their_turn() { return }
  settle_guests()
  @saved_turns.change(turns => turns.sit_out())
  @draft.set(Draft {})
}

// The words go, since whoever presses this may not be the one who typed them.
pub fn take_back() {
  if @saved_turns.change(turns => turns.take_back()) is some(name) { @draft.set(Draft { name }) }
}

pub fn start_over() { reset(@is_next_round) }

pub fn discard() { reset(false) }

// The round as it would be revealed now, with the words of its last guest, who needn't have passed
// the device on. It's none if there aren't two versions, or if another tab has moved on.
pub fn unveil() -> Party? {
  if not is_still_their_turn() { return none }
  var turns = copy @saved_turns.value
  turns.seal(@name, @message, ids_elsewhere())
  turns.unveil()
}

// The ids that a newcomer mustn't be given, whether they join this round or one that's finished.
pub fn ids_in_use() -> List<Int> {
  read_again()
  game.evening.guest_ids() + undo.absent_ids + @ids
}

fn reset(is_next_round: Bool) {
  @saved_turns.set(
    if is_next_round { Turns.provisional(game.evening.latest().party) } else { Turns() }
  )
  @draft.set(Draft {})
}

// Saves the guests as they are now, so that they stop following the latest round.
fn settle_guests() {
  if not @follows_latest_round { return }

  // Another tab may have changed the guests, or settled them itself.
  read_again()
  if @follows_latest_round { @saved_turns.set(Turns.after(game.evening.latest().party)) }
}

// If another tab has moved on, what was typed here mustn't go under the next guest's name.
fn is_still_their_turn() -> Bool {
  before = (@is_next_round, @called_guest?.id)
  game.read_again()
  @saved_turns.read_again()
  before == (@is_next_round, @called_guest?.id)
}

// Another tab can't know who has left this one's table, and may have given a newcomer their id.
fn end_clashing_undos() {
  if undo.absent_ids.any(id => @ids.has(id)) { undo.end_all() }
}

fn ids_elsewhere() -> List<Int> {
  if @is_next_round { ids_in_use() } else { [] }
}
