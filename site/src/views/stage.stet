// The threads, woven around a table or unrolled in a strip.
import page
import extra/zoomable { Zoomable }
import /site/src/drawing/loom { Layout, Loom, flat_seat_width }
import /site/src/state/game
import /site/src/state/playback
import /site/src/state/tracing
import ./cloth { Cloth }
import ./furniture { Furniture }
import ./legend { Legend }
import ./plate { Plate }

pub view Stage() {
  var layout = Layout.round

  <div class="stage" role="presentation" on.click={tracing.release()}>
    <div class="segmented" role="group" aria-label="Layout">
      for choice in Layout.all {
        <button class="small" aria-pressed={@layout == choice} on.click={@layout = choice}>
          {choice.label}
        </button>
      }
    </div>
    match @layout {
      :round => <RoundTable/>
      :flat => <Strip/>
    }
    <Legend/>
  </div>
}

view RoundTable() {
  var zoom = zoomable.Zoom.new()
  live loom = Loom(:round, game.seats)
  live turn = -@loom.degrees(playback.position)

  // The zoom button aims at the middle, where there's nothing to read, so go to the top seat
  // instead.
  task zoom_to_the_words {
    run while @zoom.scale > 1.0

    if @zoom.x == 0.5 and @zoom.y == 0.5 { @zoom = zoomable.Zoom.new(scale: @zoom.scale, y: 0.25) }
  }

  <div class="round" class.zoomed={@zoom.scale > 1.0}>
    <Zoomable label="The table" zoom={edit @zoom}>
      <svg viewBox="-500 -500 1000 1000" role="group" aria-label="The guests and their words">
        <g class="turntable" transform="rotate({@turn.to_fixed(2)})">
          <Furniture/>
          <Cloth loom={@loom} cards_at={-158.0}/>
        </g>
      </svg>
    </Zoomable>
    <Plate/>
  </div>
}

// Screen pixels for each unit of the strip's drawing.
const strip_scale = 0.78

view Strip() {
  live loom = Loom(:flat, game.seats)
  live width = flat_seat_width * (F64(@loom.seats) + 0.2)
  live band = @loom.lane_width() * F64(@loom.lanes)

  task keep_the_seat_in_view {
    restart on playback.position

    await next_draw()
    frame = page.rect("#strip") else return
    middle = (playback.position + 0.6) * flat_seat_width * strip_scale
    Window.scroll("strip", (middle - frame.width / 2.0).to_int_clamped(0), 0)
  }

  <div class="flat">
    <div id="strip">
      <svg
        viewBox="{-0.6 * flat_seat_width} {-@band / 2.0 - 80.0} {@width} {@band + 100.0}"
        width={@width * strip_scale}
        role="group"
        aria-label="The guests and their words"
      >
        <Cloth loom={@loom} cards_at={-@band / 2.0 - 40.0}/>
      </svg>
    </div>
    <Plate/>
  </div>
}
