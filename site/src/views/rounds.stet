// Starts the evening's next round, chooses the one that's on show, and deletes it.
import icons { Icon }
import /site/src/state/game
import /site/src/state/playback
import /site/src/state/rounds
import /site/src/state/shown
import ./openers { NextRound }

pub view Rounds() {
  fn choose(number: Int) {
    shown.choose(game.evening.rounds[number - 1].id)
    playback.visit(0)
  }

  fn delete() {
    if await rounds.delete() { playback.visit(0) }
  }

  <div class="rounds row">
    <NextRound/>
    if game.round_count > 1 {
      <select aria-label="Round on show" value={shown.number} on.change={choose(value)}>
        for number in 1..=game.round_count {
          <option value={number}>"Round {number}"</option>
        }
      </select>
      <button
        class="ghost icon"
        aria-label="Delete round {shown.number}"
        title="Delete round {shown.number}"
        on.click={await delete()}
      >
        <Icon name={icons.trash_2}/>
      </button>
    }
  </div>
}
