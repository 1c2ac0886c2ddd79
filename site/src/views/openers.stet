// The New game and Next round buttons, each of which opens the dialog for taking turns.
import icons { Icon }
import widgets/dialog
import /site/src/state/game
import /site/src/state/playback
import /site/src/state/rounds
import /site/src/state/unfinished
import ./turn { Turn }

pub view NewGame() {
  live is_unfinished = not unfinished.is_next_round and not unfinished.played.is_empty()

  <Opener is_next_round={false}>
    <Icon name={icons.ear}/>
    if @is_unfinished { "Finish your game" } else { "New game" }
  </Opener>
}

pub view NextRound() {
  live is_unfinished = unfinished.is_next_round and unfinished.is_begun

  <Opener is_next_round={true} is_disabled={game.evening.is_full() and not @is_unfinished}>
    <Icon name={icons.rotate_cw}/>
    if game.evening.is_full() {
      "The evening is full"
    } else if @is_unfinished {
      "Finish round {game.round_count + 1}"
    } else {
      "Next round"
    }
  </Opener>
}

view Opener(is_next_round: Bool, is_disabled: Bool = false, children: view()) {
  var is_open = false

  // A show that ran on behind the dialog would rush the start of the next one.
  action open() {
    skip if running

    playback.visit(playback.seat)
    @is_open = await unfinished.begin(is_next_round)
  }

  action finish() {
    skip if running

    if await rounds.finish() { @is_open = false }
  }

  // A link or another tab may put an end to this kind of round.
  task close_when_it_has_gone {
    run while @is_open and unfinished.is_next_round != is_next_round

    @is_open = false
  }

  <button disabled={is_disabled} on.click={open()}>children()</button>
  if @is_open {
    <dialog.Dialog aria-label="Take your turn" on.close={@is_open = false}>
      <Turn on.finish={finish()} on.close={@is_open = false}/>
    </dialog.Dialog>
  }
}
