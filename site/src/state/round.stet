// A game that's still being typed in, as the device goes from guest to guest. It's saved apart from
// the one on the table, so that a reload or a closed dialog neither loses it nor gives it away.
import json { Json }
import storage
import /site/src/rules/party { Message, Name, Party, most_guests }
import /site/src/rules/words { has_words }
import ./game { Game }
import ./playback

// What the guest who has the device has typed, and not yet passed on.
data Draft { name: Name = "", message: Message = "" }
Draft is Json

live entered = storage.slot("round", Party())
live draft = storage.slot("draft", Draft {})

pub live name = @draft.value.name
pub live message = @draft.value.message
pub live names = @entered.value.guests.map(guest => guest.title())
pub live is_last_seat = @names.size >= most_guests - 1

pub fn set_name(typed: Name) { @draft.change(it => it.name = typed) }

pub fn set_message(typed: Message) { @draft.change(it => it.message = typed) }

pub fn seal() {
  turn = copy @draft.value
  if has_words(turn.message) {
    _ = @entered.change(party => party.add(turn.name, turn.message))
  }

  @draft.set(Draft {})
}

// The words go, since whoever presses this may not be the one who typed them.
pub fn take_back() {
  reopened = @entered.change(party => {
    last = copy try party.guests.last()
    party.remove(last.id)
    some(last.name)
  })

  if reopened is some(name) { @draft.set(Draft { name }) }
}

pub fn start_over() {
  @entered.set(Party())
  @draft.set(Draft {})
}

// The last guest needn't pass the device on before the reveal. If they keep the game on the table,
// this returns false and leaves the round as it was.
pub fn unveil() -> Bool {
  @entered.read_again()
  var party = copy @entered.value
  if has_words(@message) { _ = party.add(@name, @message) }
  if not await game.offer(Game(party, scoring: game.scoring)) { return false }
  start_over()
  playback.play_from_start()
  true
}
