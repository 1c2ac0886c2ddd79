// The dialog that's passed from hand to hand, in a new game or a next round, so that each guest
// types without seeing the others' words.
import icons { Icon }
import widgets/dialog
import /site/src/rules/characters { has_words }
import /site/src/rules/party { Message, Name, longest_message, longest_name, most_guests }
import /site/src/rules/turns { Player }
import /site/src/state/game
import /site/src/state/playback
import /site/src/state/rounds
import /site/src/state/unfinished
import ./arrows { Arrows, Stop }
import ./limit_notice { LimitNotice }

pub view NewGame() {
  live is_unfinished = not unfinished.is_next_round and not unfinished.played.is_empty()

  <Opener is_next_round={false}>
    <Icon name={icons.ear}/>
    if @is_unfinished { "Finish your game" } else { "New game" }
  </Opener>
}

pub view NextRound() {
  live is_unfinished = unfinished.is_next_round and unfinished.is_begun

  <Opener is_next_round={true} is_disabled={game.evening.is_full() and not @is_unfinished}>
    <Icon name={icons.rotate_cw}/>
    if game.evening.is_full() {
      "The evening is full"
    } else if @is_unfinished {
      "Finish round {game.round_count + 1}"
    } else {
      "Next round"
    }
  </Opener>
}

view Opener(is_next_round: Bool, is_disabled: Bool = false, children: view()) {
  var is_open = false

  // A show that ran on behind the dialog would rush the start of the next one.
  action open() {
    skip if running

    playback.visit(playback.seat)
    @is_open = await unfinished.begin(is_next_round)
  }

  action unveil() {
    skip if running

    if await rounds.finish() { @is_open = false }
  }

  // A link or another tab may put an end to this kind of round.
  task close_when_it_has_gone {
    run while @is_open and unfinished.is_next_round != is_next_round

    @is_open = false
  }

  <button disabled={is_disabled} on.click={open()}>children()</button>
  if @is_open {
    <dialog.Dialog aria-label="Take your turn" on.close={@is_open = false}>
      <Turn on.finish={unveil()} on.close={@is_open = false}/>
    </dialog.Dialog>
  }
}

view Turn(on.finish, on.close) {
  live speakers = unfinished.played.filter(player => player.has_typed)
  live has_typed = has_words(unfinished.message)
  live can_reveal = @speakers.size + (if @has_typed { 1 } else { 0 }) >= 2

  // The last guest of a full table has sat out, so there's nobody to pass it to.
  live is_over = unfinished.played.size == most_guests

  fn focus_the_turn() {
    if @is_over {
      Window.focus(if @can_reveal { "last-reveal" } else { "take-back" })
    } else {
      Window.focus(if unfinished.called_guest is none { "turn-name" } else { "turn-words" })
    }
  }

  fn submit() {
    if unfinished.is_last_seat and @can_reveal { return on.finish() }
    unfinished.seal()
    focus_the_turn()
  }

  fn sit_out() {
    unfinished.sit_out()
    focus_the_turn()
  }

  fn take_back() {
    unfinished.take_back()
    focus_the_turn()
  }

  fn start_over() {
    if not await dialog.confirm(
      "Discard what everyone has typed?",
      accept: "Discard",
      is_destructive: true,
    ) {
      return
    }

    unfinished.start_over()
    focus_the_turn()
  }

  <form on.submit={submit()}>
    <header>
      <h2>
        if unfinished.called_guest is some(guest) {
          "Your turn, {guest.title}"
        } else if @is_over {
          "Everyone has had their turn"
        } else if unfinished.is_next_round {
          "Is anyone else joining in?"
        } else if @speakers.last() is some(previous) {
          "Who heard it from {previous.title}?"
        } else {
          "Who began the whisper?"
        }
      </h2>
      <button type="button" class="ghost icon" aria-label="Close" on.click={on.close()}>
        <Icon name={icons.x}/>
      </button>
    </header>
    <p class="muted">
      if not unfinished.played.is_empty() {
        "Sealed so far: "
        <Arrows stops={unfinished.played.map(player => sealed_turn(player))}/>
      } else if unfinished.called_guest is not none {
        "Whisper a new sentence from ear to ear, and then pass this device along the same way: "
        <Arrows stops={unfinished.players.map(player => Stop { text: player.title })}/>
      } else {
        "Whisper a sentence from ear to ear round the room. Then pass this device along the same way, and each type your version in secret."
        if not unfinished.is_next_round { " The reveal replaces the game on the table." }
      }
    </p>
    if not @is_over {
      // Each turn has fields of its own, so that the browser's Undo can't bring back sealed words.
      <Fields key={unfinished.played.size} is_first={@speakers.is_empty()}/>
    } else if not @can_reveal {
      <p class="warning">"A reveal needs two versions."</p>
    }
    <footer>
      <div class="row other-ways">
        if not unfinished.played.is_empty() or (unfinished.is_next_round and unfinished.is_begun) {
          <button type="button" class="ghost small" on.click={await start_over()}>
            "Start over"
          </button>
        }
        if not unfinished.played.is_empty() {
          <button id="take-back" type="button" class="ghost small" on.click={take_back()}>
            "Take back"
          </button>
        }
        if unfinished.called_guest is not none {
          <button type="button" class="small end" on.click={sit_out()}>"Sit this one out"</button>
        }
      </div>
      // Enter presses the primary button, so that can't be the reveal until they've typed.
      if @is_over or (unfinished.is_last_seat and @has_typed) {
        <button id="last-reveal" class="primary" disabled={not @can_reveal}>
          "Reveal the threads"
        </button>
      } else {
        <button type="button" disabled={not @can_reveal} on.click={on.finish()}>
          "Reveal the threads"
        </button>
        <button class="primary" disabled={not @has_typed}>"Pass it on"</button>
      }
    </footer>
  </form>
}

view Fields(is_first: Bool) {
  if unfinished.called_guest is none {
    <label>
      "Your name"
      <input
        id="turn-name"
        autofocus
        autocomplete="off"
        maxlength={longest_name}
        value={Text(unfinished.name)}
        on.input={unfinished.set_name(Name.of(value) else return)}
      />
    </label>
  }
  <label>
    if is_first { "What did you whisper?" } else { "What did you hear?" }
    <input
      id="turn-words"
      autofocus={unfinished.called_guest is not none}
      autocomplete="off"
      maxlength={longest_message}
      value={Text(unfinished.message)}
      on.input={unfinished.set_message(Message.of(value) else return)}
    />
  </label>
  <LimitNotice message={unfinished.message}/>
}

fn sealed_turn(player: Player) -> Stop {
  Stop { text: player.title, note: if player.has_typed { "" } else { " (sat out)" } }
}
