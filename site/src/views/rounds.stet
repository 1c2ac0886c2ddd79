// Chooses which of the evening's rounds is on show, and deletes it.
import icons { Icon }
import /site/src/rules/evening { most_rounds }
import /site/src/state/game
import /site/src/state/playback

pub view Rounds() {
  fn choose(id: Int) {
    game.choose_round(id)
    playback.visit(0)
  }

  fn delete() {
    if await game.delete_round() { playback.visit(0) }
  }

  if game.round_count > 1 {
    <div class="rounds">
      <span class="muted" aria-hidden="true">"Round"</span>
      <div class="segmented" role="group" aria-label="Rounds">
        for at, round in game.evening.rounds {
          <button
            class="small number"
            aria-label="Round {at + 1}"
            aria-pressed={game.round_number == at + 1}
            on.click={choose(round.id)}
          >
            {at + 1}
          </button>
        }
      </div>
      <button
        class="ghost icon small"
        aria-label="Delete round {game.round_number}"
        title="Delete round {game.round_number}"
        on.click={await delete()}
      >
        <Icon name={icons.trash_2}/>
      </button>
    </div>
    if game.evening.is_full() {
      <small class="muted" role="status">
        "The evening is full, at {most_rounds} rounds. Delete one to play another."
      </small>
    }
  }
}
