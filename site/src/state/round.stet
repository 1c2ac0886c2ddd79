// A game that's still being typed in, as the device goes from guest to guest. It's saved apart from
// the one on the table, so that a reload or a closed dialog neither loses it nor gives it away.
import storage
import /site/src/rules/party { Message, Name, Party, most_guests }
import ./game { Game }
import ./playback

live entered = storage.slot("round", Party())

pub live names = @entered.value.guests.map(guest => guest.title())
pub live is_last_seat = @names.size >= most_guests - 1

pub fn enter(name: Name, message: Message) {
  _ = @entered.change(party => party.add(name, message))
}

pub fn start_over() { @entered.set(Party()) }

pub fn unveil() {
  game.replace_with(Game { party: @entered.value, scoring: game.scoring })
  start_over()
  playback.play_from_start()
}
