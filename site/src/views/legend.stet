// A key to the threads. Each sample is a tiny whisper, woven just as the real ones are.
import /site/src/drawing/dye { dye }
import /site/src/drawing/loom { Loom }
import /site/src/drawing/threads { Thread, threads_into }
import /site/src/rules/changes { Fate }
import /site/src/rules/party { Guest, Message }
import /site/src/rules/scoring { Scoring }
import /site/src/rules/weave { weave }
import ./yarn { Yarn }

table example(fate: Fate) -> (Message, Message) {
  :kept     => ("cat", "cat")
  :changed  => ("cat", "moose")
  :split    => ("advance", "a dance")
  :joined   => ("a dance", "advance")
  :vanished => ("the old cat", "the cat")
  :appeared => ("the cat", "the old cat")
}

fn sample_threads(fate: Fate) -> List<Thread> {
  (said, heard) = example(fate)
  guests = [Guest { id: 1, name: "", message: said }, Guest { id: 2, name: "", message: heard }]
  seats = weave(guests, Scoring {})
  hues = dye(seats)
  threads_into(Loom(:flat, seats), 1, seats[1].changes, hues[0], hues[1])
    .filter(it => it.fate == fate)
}

pub view Legend() {
  <ul class="legend" aria-label="What the threads mean">
    for fate in Fate.all {
      <li>
        <svg viewBox="35 -26 120 52" stroke-width="5" aria-hidden="true">
          for index, thread in sample_threads(fate) key index { <Yarn thread={thread}/> }
        </svg>
        {fate.name}
      </li>
    }
  </ul>
}
