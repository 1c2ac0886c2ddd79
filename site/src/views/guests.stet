// The list in which guests are added, corrected and put in order.
import icons { Icon }
import extra/sortable { Sortable }
import /site/src/rules/party { Guest, Message, Name, longest_message, longest_name, most_guests }
import /site/src/rules/weave { has_typed }
import /site/src/state/guests
import /site/src/state/playback
import /site/src/state/shown
import ./limit_notice { LimitNotice }

pub view Guests() {
  fn add_guest() {
    if guests.add() is some(id) { Window.focus("name-{id}") }
  }

  <div class="stack">
    <Sortable
      class="guests"
      items={shown.party.guests}
      id={guest => guest.id}
      name={guest => guest.title()}
      label="Guests, in the order that the whisper reached them"
      by_handle_only
      on.move={guests.move(value.id, value.to.index)}
    >
      view row(guest) { <GuestRow guest={guest}/> }
    </Sortable>
    <div class="row">
      <button disabled={shown.party.is_full()} on.click={add_guest()}>
        <Icon name={icons.user_plus}/>"Add a guest"
      </button>
      if shown.party.is_full() {
        <small class="muted">"The table seats {most_guests}."</small>
      }
    </div>
  </div>
}

view GuestRow(guest: Guest) {
  // Those in the first seats may have typed nothing.
  live beginner = shown.party.guests.find_where(has_typed) else 0

  live verb = if shown.party.position_of(guest.id) is some(at) and at <= @beginner {
    "whispered"
  } else {
    "heard"
  }

  fn retell(typed: Str) {
    guests.retell(guest.id, Message.of(typed) else return)
    playback.visit_guest(guest.id)
  }

  <div class="guest">
    <input
      id="name-{guest.id}"
      aria-label="Name of guest {guest.id}"
      placeholder={guest.title()}
      autocomplete="off"
      maxlength={longest_name}
      value={Text(guest.name)}
      on.input={guests.rename(guest.id, Name.of(value) else return)}
    />
    <textarea
      rows="1"
      aria-label="What {guest.title()} {@verb}"
      placeholder="What they {@verb}"
      spellcheck="false"
      maxlength={longest_message}
      value={Text(guest.message)}
      on.input={retell(value)}
    ></textarea>
    <button
      class="ghost icon small"
      aria-label="Remove {guest.title()}"
      on.click={guests.remove(guest.id)}
    >
      <Icon name={icons.x}/>
    </button>
    if not has_typed(guest) {
      <small class="muted">"The whisper skips this seat until they type."</small>
    } else {
      <LimitNotice message={guest.message}/>
    }
  </div>
}
