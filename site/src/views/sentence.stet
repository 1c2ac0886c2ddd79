// One seat's words, each in the color of its thread.
import /site/src/rules/phrases { in_sentence }
import /site/src/state/shown
import /site/src/state/tracing

pub view Sentence(at: Int) {
  for index, word in shown.seats[at].words key index {
    <span
      class="dyed"
      class.dimmed={tracing.is_dimmed(at, index)}
      style.--hue={shown.hues[at][index]}
    >
      {in_sentence(word)}
    </span>
  }
}
