// One thread, dyed from the hue of the word that it leaves to that of the word that it reaches.
import /site/src/drawing/threads { Thread }

pub view Yarn(thread: Thread, is_dimmed: Bool = false) {
  // A gradient is found by an id that no other has, and only a number can go into its address.
  var id = Random.below(1_000_000_000_000_000)

  (start, end) = (thread.start, thread.end)

  <g class="thread" class.dimmed={is_dimmed} data-fate={thread.fate} style.--hue={thread.start_hue}>
    <linearGradient
      id="dye-{@id}"
      gradientUnits="userSpaceOnUse"
      x1={start.x}
      y1={start.y}
      x2={end.x}
      y2={end.y}
    >
      <stop offset="0.3"/>
      <stop offset="0.65" style.--hue={thread.end_hue}/>
    </linearGradient>
    <path class="under" d={thread.plies.0} stroke="url(#dye-{@id})"/>
    <path d={thread.plies.1} stroke="url(#dye-{@id})"/>
    if thread.fibers != "" { <path class="fibers" d={thread.fibers}/> }
    if thread.fate == :appeared {
      <path
        class="spark"
        transform="translate({start.x} {start.y})"
        d="M0-11Q1-1 11 0Q1 1 0 11Q-1 1-11 0Q-1-1 0-11"
      />
    }
  </g>
}
