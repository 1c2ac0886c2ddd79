// The threads, woven around a table or unrolled in a strip.
import page
import extra/zoomable { Zoomable }
import /site/src/drawing/loom { Layout, Loom, flat_seat_width }
import /site/src/state/game
import /site/src/state/playback
import /site/src/state/tracing
import ./cloth { Cloth }
import ./legend { Legend }
import ./plate { Plate }

pub view Stage() {
  var layout = Layout.round

  <div class="stage" role="presentation" on.click={tracing.release()}>
    <div class="segmented" role="group" aria-label="Layout">
      for choice in Layout.all {
        <button class="small" aria-pressed={@layout == choice} on.click={@layout = choice}>
          {choice.label}
        </button>
      }
    </div>
    match @layout {
      :round => <RoundTable/>
      :flat => <Strip/>
    }
    <Legend/>
  </div>
}

view RoundTable() {
  var zoom = zoomable.Zoom.new()
  live loom = Loom(:round, game.seats)
  live turn = -@loom.degrees(playback.position)

  <div class="round" class.zoomed={@zoom.scale > 1.0}>
    <Zoomable label="The table" zoom={edit @zoom}>
      <svg viewBox="-500 -500 1000 1000" role="group" aria-label="The guests and their words">
        <g class="turntable" transform="rotate({@turn.to_fixed(2)})">
          <Furniture/>
          <Cloth loom={@loom} cards_at={-158.0}/>
        </g>
      </svg>
    </Zoomable>
    <Plate/>
  </div>
}

// Screen pixels for each unit of the strip's drawing.
const strip_scale = 0.78

view Strip() {
  live loom = Loom(:flat, game.seats)
  live width = flat_seat_width * (F64(@loom.seats) + 0.2)
  live band = @loom.lane_width() * F64(@loom.lanes)

  task keep_the_seat_in_view {
    restart on playback.position

    await next_draw()
    frame = page.rect("#strip") else return
    middle = (playback.position + 0.6) * flat_seat_width * strip_scale
    Window.scroll("strip", (middle - frame.width / 2.0).to_int_clamped(0), 0)
  }

  <div class="flat">
    <div id="strip">
      <svg
        viewBox="{-0.6 * flat_seat_width} {-@band / 2.0 - 80.0} {@width} {@band + 100.0}"
        width={@width * strip_scale}
        role="group"
        aria-label="The guests and their words"
      >
        <Cloth loom={@loom} cards_at={-@band / 2.0 - 40.0}/>
      </svg>
    </div>
    <Plate/>
  </div>
}

view Furniture() {
  <radialGradient id="wood">
    <stop offset="0.88" stop-color="#2c1a12"/>
    <stop offset="0.92" stop-color="#5b3823"/>
    <stop offset="0.98" stop-color="#4a2c1b"/>
    <stop offset="1" stop-color="#24150e"/>
  </radialGradient>
  <radialGradient id="candlelight">
    <stop offset="0" stop-color="#3d2c36"/>
    <stop offset="1" stop-color="#221a2c"/>
  </radialGradient>
  <circle r="494" fill="url(#wood)"/>
  for radius in [449, 458, 471, 480] {
    <circle
      class="grain"
      r={radius}
      stroke-dasharray="{radius} 40 170 25 90 60"
      transform="rotate({radius * 37})"
    />
  }
  <circle class="felt" r="438"/>
  <circle class="dish" r="178" fill="url(#candlelight)"/>
  <circle class="stitches" r="171"/>
}
