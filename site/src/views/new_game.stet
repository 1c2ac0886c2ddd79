// The dialog that's passed from hand to hand, so that each guest types without seeing the others'
// words.
import icons { Icon }
import widgets/dialog
import /site/src/rules/party { Message, Name, longest_message, longest_name }
import /site/src/rules/words { has_words }
import /site/src/state/playback
import /site/src/state/round
import ./guests { LimitNotice }

pub view NewGame() {
  var is_open = false

  // A show that ran on behind the dialog would rush the start of the next one.
  fn open() {
    playback.visit(playback.seat)
    @is_open = true
  }

  action unveil() {
    skip if running

    if await round.unveil() { @is_open = false }
  }

  <button on.click={open()}>
    <Icon name={icons.ear}/>
    if round.names.is_empty() { "New game" } else { "Finish your game" }
  </button>
  if @is_open {
    <dialog.Dialog aria-label="Take your turn" on.close={@is_open = false}>
      <Turn on.finish={unveil()} on.close={@is_open = false}/>
    </dialog.Dialog>
  }
}

view Turn(on.finish, on.close) {
  live is_first = round.names.is_empty()
  live has_typed = has_words(round.message)
  live versions = round.names.size + (if @has_typed { 1 } else { 0 })

  fn pass_on() {
    round.seal()
    Window.focus("turn-name")
  }

  fn take_back() {
    round.take_back()
    Window.focus("turn-name")
  }

  fn start_over() {
    if not await dialog.confirm(
      "Discard what everyone has typed?",
      accept: "Discard",
      is_destructive: true,
    ) {
      return
    }

    round.start_over()
    Window.focus("turn-name")
  }

  <form on.submit={if round.is_last_seat { on.finish() } else { pass_on() }}>
    <header>
      <h2>
        if round.names.last() is some(previous) {
          "Who heard it from {previous}?"
        } else {
          "Who began the whisper?"
        }
      </h2>
      <button type="button" class="ghost icon" aria-label="Close" on.click={on.close()}>
        <Icon name={icons.x}/>
      </button>
    </header>
    <p class="muted">
      if @is_first {
        "Whisper a sentence from ear to ear round the room. Then pass this device along the same way, and each type your version in secret. The reveal replaces the game on the table."
      } else {
        "Sealed so far: {round.names.join(" → ")}"
      }
    </p>
    <label>
      "Your name"
      <input
        id="turn-name"
        autofocus
        autocomplete="off"
        maxlength={longest_name}
        value={Text(round.name)}
        on.input={round.set_name(Name.of(value) else return)}
      />
    </label>
    <label>
      if @is_first { "What did you whisper?" } else { "What did you hear?" }
      <input
        autocomplete="off"
        maxlength={longest_message}
        value={Text(round.message)}
        on.input={round.set_message(Message.of(value) else return)}
      />
    </label>
    <LimitNotice message={round.message}/>
    <footer>
      if not @is_first {
        <button type="button" class="ghost" on.click={await start_over()}>"Start over"</button>
        <button type="button" class="ghost" on.click={take_back()}>"Take back"</button>
      }
      // Enter presses the primary button, so that can't be the reveal until they've typed.
      if round.is_last_seat and @has_typed {
        <button class="primary">"Reveal the threads"</button>
      } else {
        <button type="button" disabled={@versions < 2} on.click={on.finish()}>
          "Reveal the threads"
        </button>
        <button class="primary" disabled={not @has_typed}>"Pass it on"</button>
      }
    </footer>
  </form>
}
