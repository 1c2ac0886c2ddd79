import widgets/toasts
import ./state/tracing
import ./views/panels { Panels }
import ./views/stage { Stage }

view Page() {
  <main class="dark" on.keydown.escape={tracing.release()}>
    <header>
      <h1>"Threads of a " <em>"Whisper"</em></h1>
      <p>"One sentence went round the table. Follow each word to see what became of it."</p>
    </header>
    <Stage/>
    <Panels/>
    <toasts.ToastList/>
  </main>
}
