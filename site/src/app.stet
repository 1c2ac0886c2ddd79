import widgets/dialog
import widgets/toasts
import ./state/tracing
import ./views/new_game { NewGame }
import ./views/panels { Panels }
import ./views/stage { Stage }

view Page() {
  <main class="dark" on.keydown.escape={tracing.release()}>
    <header>
      <h1>"Threads of a " <em>"Whisper"</em></h1>
      <p>"One sentence went round the table. Follow each word to see what became of it."</p>
      <div class="row"><NewGame/></div>
    </header>
    <Stage/>
    <Panels/>
    <dialog.ConfirmDialog/>
    <toasts.ToastList/>
  </main>
}
