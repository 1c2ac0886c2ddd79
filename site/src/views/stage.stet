// The table that the threads are woven around.
import /site/src/drawing/loom { Loom }
import /site/src/state/game
import /site/src/state/playback
import /site/src/state/tracing
import ./cloth { Cloth }
import ./plate { Plate }

pub view Stage() {
  <section class="stage" aria-label="The threads" on.click={tracing.release()}>
    <RoundTable/>
  </section>
}

view RoundTable() {
  live loom = Loom(:round, game.seats)

  <div class="round">
    <svg
      viewBox="-500 -500 1000 1000"
      role="group"
      aria-label="The guests and their words, around a table"
    >
      <g class="turntable" transform="rotate({(-@loom.degrees(playback.position)).to_fixed(2)})">
        <Furniture/>
        <Cloth loom={@loom} cards_at={-158.0}/>
      </g>
    </svg>
    <Plate/>
  </div>
}

view Furniture() {
  <radialGradient id="wood">
    <stop offset="0.88" stop-color="#2c1a12"/>
    <stop offset="0.92" stop-color="#5b3823"/>
    <stop offset="0.98" stop-color="#4a2c1b"/>
    <stop offset="1" stop-color="#24150e"/>
  </radialGradient>
  <radialGradient id="candlelight">
    <stop offset="0" stop-color="#3d2c36"/>
    <stop offset="1" stop-color="#221a2c"/>
  </radialGradient>
  <circle r="494" fill="url(#wood)"/>
  for radius in [449, 458, 471, 480] {
    <circle
      class="grain"
      r={radius}
      stroke-dasharray="{radius} 40 170 25 90 60"
      transform="rotate({radius * 37})"
    />
  }
  <circle class="felt" r="438"/>
  <circle class="dish" r="178" fill="url(#candlelight)"/>
  <circle class="stitches" r="171"/>
}
