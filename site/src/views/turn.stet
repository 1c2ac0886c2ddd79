// The dialog that's passed from hand to hand, in a new game or a next round, so that each guest
// types without seeing the others' words.
import icons { Icon }
import widgets/dialog
import /site/src/rules/party { Message, Name, longest_message, longest_name }
import /site/src/rules/turns { Player }
import /site/src/state/unfinished
import ./arrows { Arrows, Stop }
import ./limit_notice { LimitNotice }

pub view Turn(on.finish, on.close) {
  fn submit() {
    if unfinished.is_last_seat and unfinished.can_reveal { return on.finish() }
    unfinished.seal()
    focus_the_turn()
  }

  <form on.submit={submit()}>
    <header>
      <Heading/>
      <button type="button" class="ghost icon" aria-label="Close" on.click={on.close()}>
        <Icon name={icons.x}/>
      </button>
    </header>
    <Guidance/>
    if not unfinished.is_over {
      // Each turn has fields of its own, so that the browser's Undo can't bring back sealed words.
      <Fields key={unfinished.played.size}/>
    } else if not unfinished.can_reveal {
      <p class="warning">"A reveal needs two versions."</p>
    }
    <footer>
      <OtherWays/>
      <WaysOnward on.finish={on.finish()}/>
    </footer>
  </form>
}

fn focus_the_turn() {
  if unfinished.is_over {
    Window.focus(if unfinished.can_reveal { "last-reveal" } else { "take-back" })
  } else {
    Window.focus(if unfinished.called_guest is none { "turn-name" } else { "turn-words" })
  }
}

view Heading() {
  <h2>
    if unfinished.called_guest is some(guest) {
      "Your turn, {guest.title}"
    } else if unfinished.is_over {
      "Everyone has had their turn"
    } else if unfinished.is_next_round {
      "Is anyone else joining in?"
    } else if unfinished.speakers.last() is some(previous) {
      "Who heard it from {previous.title}?"
    } else {
      "Who began the whisper?"
    }
  </h2>
}

view Guidance() {
  <p class="muted">
    if not unfinished.played.is_empty() {
      "Sealed so far: "
      <Arrows stops={unfinished.played.map(player => sealed_turn(player))}/>
    } else if unfinished.called_guest is not none {
      "Whisper a new sentence from ear to ear, and then pass this device along the same way: "
      <Arrows stops={unfinished.players.map(player => Stop { text: player.title })}/>
    } else {
      "Whisper a sentence from ear to ear round the room. Then pass this device along the same way, and each type your version in secret."
      if not unfinished.is_next_round { " The reveal replaces the game on the table." }
    }
  </p>
}

fn sealed_turn(player: Player) -> Stop {
  Stop { text: player.title, note: if player.has_typed { "" } else { " (sat out)" } }
}

view Fields() {
  if unfinished.called_guest is none {
    <label>
      "Your name"
      <input
        id="turn-name"
        autofocus
        autocomplete="off"
        maxlength={longest_name}
        value={Text(unfinished.name)}
        on.input={unfinished.set_name(Name.of(value) else return)}
      />
    </label>
  }
  <label>
    if unfinished.speakers.is_empty() { "What did you whisper?" } else { "What did you hear?" }
    <input
      id="turn-words"
      autofocus={unfinished.called_guest is not none}
      autocomplete="off"
      maxlength={longest_message}
      value={Text(unfinished.message)}
      on.input={unfinished.set_message(Message.of(value) else return)}
    />
  </label>
  <LimitNotice message={unfinished.message}/>
}

// What a guest can do in place of taking their turn.
view OtherWays() {
  fn start_over() {
    question = "Discard what everyone has typed?"
    if not await dialog.confirm(question, accept: "Discard", is_destructive: true) { return }
    unfinished.start_over()
    focus_the_turn()
  }

  fn take_back() {
    unfinished.take_back()
    focus_the_turn()
  }

  fn sit_out() {
    unfinished.sit_out()
    focus_the_turn()
  }

  <div class="row other-ways">
    if not unfinished.played.is_empty() or (unfinished.is_next_round and unfinished.is_begun) {
      <button type="button" class="ghost small" on.click={await start_over()}>"Start over"</button>
    }
    if not unfinished.played.is_empty() {
      <button id="take-back" type="button" class="ghost small" on.click={take_back()}>
        "Take back"
      </button>
    }
    if unfinished.called_guest is not none {
      <button type="button" class="small end" on.click={sit_out()}>"Sit this one out"</button>
    }
  </div>
}

// Enter presses the primary button, so that can't be the reveal until the last guest has typed.
view WaysOnward(on.finish) {
  if unfinished.is_over or (unfinished.is_last_seat and unfinished.has_typed) {
    <button id="last-reveal" class="primary" disabled={not unfinished.can_reveal}>
      "Reveal the threads"
    </button>
  } else {
    <button type="button" disabled={not unfinished.can_reveal} on.click={on.finish()}>
      "Reveal the threads"
    </button>
    <button class="primary" disabled={not unfinished.has_typed}>"Pass it on"</button>
  }
}
