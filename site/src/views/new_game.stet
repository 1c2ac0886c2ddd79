// The dialog that's passed from hand to hand, so that each guest types without seeing the others'
// words.
import icons { Icon }
import widgets/dialog
import /site/src/rules/party { Message, Name, longest_message, longest_name }
import /site/src/rules/words { has_words }
import /site/src/state/playback
import /site/src/state/round
import ./guests { LimitNotice }

pub view NewGame() {
  var is_open = false
  var name: Name = ""
  var message: Message = ""

  // A show that ran on behind the dialog would rush the start of the next one.
  fn open() {
    playback.visit(playback.seat)
    @is_open = true
  }

  fn unveil() {
    round.unveil()
    @is_open = false
  }

  <button on.click={open()}>
    <Icon name={icons.ear}/>
    if round.names.is_empty() { "New game" } else { "Finish your game" }
  </button>
  if @is_open {
    <dialog.Dialog aria-label="Take your turn" on.close={@is_open = false}>
      <Turn
        name={edit @name}
        message={edit @message}
        on.finish={unveil()}
        on.close={@is_open = false}
      />
    </dialog.Dialog>
  }
}

view Turn(edit name: Name, edit message: Message, on.finish, on.close) {
  live is_first = round.names.is_empty()
  live versions = round.names.size + (if has_words(@message) { 1 } else { 0 })

  fn seal() {
    if has_words(@message) { round.enter(@name, @message) }
    (@name, @message) = ("", "")
  }

  fn pass_on() {
    seal()
    Window.focus("turn-name")
  }

  // The last guest needn't pass the device on before the reveal.
  fn finish() {
    seal()
    on.finish()
  }

  fn start_over() {
    if not await dialog.confirm(
      "Discard what everyone has typed?",
      accept: "Discard",
      is_destructive: true,
    ) {
      return
    }

    round.start_over()
    (@name, @message) = ("", "")
    Window.focus("turn-name")
  }

  <form on.submit={if round.is_last_seat { finish() } else { pass_on() }}>
    <header>
      <h2>
        if round.names.last() is some(previous) {
          "Who heard it from {previous}?"
        } else {
          "Who began the whisper?"
        }
      </h2>
      <button type="button" class="ghost icon" aria-label="Close" on.click={on.close()}>
        <Icon name={icons.x}/>
      </button>
    </header>
    <p class="muted">
      if @is_first {
        "Whisper a sentence from ear to ear round the room. Then pass this device along the same way, and each type your version in secret. The reveal replaces the game on the table."
      } else {
        "Sealed so far: {round.names.join(" → ")}"
      }
    </p>
    <label>
      "Your name"
      <input
        id="turn-name"
        autofocus
        autocomplete="off"
        maxlength={longest_name}
        value={edit @name}
      />
    </label>
    <label>
      if @is_first { "What did you whisper?" } else { "What did you hear?" }
      <input autocomplete="off" maxlength={longest_message} value={edit @message}/>
    </label>
    <LimitNotice message={@message}/>
    <footer>
      if not @is_first {
        <button type="button" class="ghost" on.click={await start_over()}>"Start over"</button>
      }
      if round.is_last_seat {
        <button class="primary">"Reveal the threads"</button>
      } else {
        <button type="button" disabled={@versions < 2} on.click={finish()}>
          "Reveal the threads"
        </button>
        <button class="primary" disabled={not has_words(@message)}>"Pass it on"</button>
      }
    </footer>
  </form>
}
