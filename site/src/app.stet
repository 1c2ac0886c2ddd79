// Threads of a Whisper. rules/ aligns the versions, drawing/ works out the shapes and colors,
// state/ holds what changes, and views/ shows it.
import icons { Icon }
import widgets/dialog
import widgets/menus
import widgets/toasts
import ./rules/samples { Sample }
import ./state/game
import ./state/sharing
import ./state/tracing
import ./views/openers { NewGame }
import ./views/panels { Panels }
import ./views/rounds { Rounds }
import ./views/stage { Stage }

view Page() {
  <main class="dark" on.keydown.escape={tracing.release()}>
    <header>
      <h1>"Threads of a " <em>"Whisper"</em></h1>
      <p class.wide-only={game.round_count > 1}>
        "One sentence went round the table. Press Play to watch it unravel, or point at a word to follow its thread."
      </p>
      <Toolbar/>
      <Rounds/>
    </header>
    <Stage/>
    <Panels/>
    <dialog.ConfirmDialog/>
    <toasts.ToastList/>
  </main>
}

view Toolbar() {
  <div class="row">
    <NewGame/>
    <menus.Menu class="ghost">
      view label() { <Icon name={icons.book_open}/>"Examples" }
      for sample in Sample.all {
        <menus.MenuItem on.click={sharing.open_sample(sample)}>{sample.title}</menus.MenuItem>
      }
    </menus.Menu>
    <button class="ghost" on.click={sharing.copy_link()}>
      <Icon name={icons.link}/>"Copy link"
    </button>
  </div>
}
