// The threads, woven around a table or unrolled in a strip.
import page
import extra/zoomable { Zoom, Zoomable }
import /site/src/drawing/beads { largest_font }
import /site/src/drawing/loom { Layout, Loom, flat_seat_width }
import /site/src/state/playback
import /site/src/state/shown
import /site/src/state/tracing
import ./cloth { Cloth }
import ./furniture { Furniture }
import ./legend { Legend }
import ./plate { Plate }

// The scale after one press of Zoom in.
const one_zoom_in = 2.0

// In the screen's pixels.
const smallest_readable_font = 9.0

// The round table's drawing is this many units across.
const table_size = 1000.0

fn are_beads_too_small() -> Bool {
  frame = page.rect(".round") else return false
  font = largest_font(Loom(:round, shown.seats), shown.seats) else return false
  font * frame.width / table_size < smallest_readable_font
}

pub view Stage() {
  var layout = Layout.round
  var zoom = Zoom()

  // The scale that the page chose. It's none once someone has set the zoom themselves.
  var automatic_scale: F64? = 1.0

  fn zoom_to(scale: F64) { (@zoom, @automatic_scale) = (Zoom(scale: scale), scale) }

  fn choose(choice: Layout) {
    if choice != @layout and not playback.is_veiled { zoom_to(1.0) }
    @layout = choice
  }

  task notice_a_zoom_by_hand {
    run while @automatic_scale != @zoom.scale

    @automatic_scale = none
  }

  task zoom_for_the_show {
    run while @automatic_scale is not none
    restart on playback.is_veiled

    is_needed = playback.is_veiled and @layout == :round and are_beads_too_small()
    zoom_to(if is_needed { one_zoom_in } else { 1.0 })
  }

  <div class="stage" role="presentation" on.click={tracing.release()}>
    <div class="segmented" role="group" aria-label="Layout">
      for choice in Layout.all {
        <button class="small" aria-pressed={@layout == choice} on.click={choose(choice)}>
          {choice.label}
        </button>
      }
    </div>
    match @layout {
      :round => <RoundTable zoom={edit @zoom}/>
      :flat => <Strip/>
    }
    <Legend/>
  </div>
}

view RoundTable(edit zoom: Zoom) {
  live loom = Loom(:round, shown.seats)
  live turn = -@loom.degrees(playback.position)

  // The zoom button aims at the middle, where there's nothing to read, so go to the top seat
  // instead.
  task zoom_to_the_words {
    run while @zoom.scale > 1.0

    if @zoom.x == 0.5 and @zoom.y == 0.5 { @zoom = Zoom(scale: @zoom.scale, y: 0.25) }
  }

  <div class="round" class.zoomed={@zoom.scale > 1.0}>
    <Zoomable label="The table" zoom={edit @zoom}>
      <svg
        viewBox="{-table_size / 2.0} {-table_size / 2.0} {table_size} {table_size}"
        role="group"
        aria-label="The guests and their words"
      >
        <g class="turntable" transform="rotate({@turn.to_fixed(2)})">
          <Furniture/>
          <Cloth loom={@loom} cards_at={-158.0}/>
        </g>
      </svg>
    </Zoomable>
    <Plate/>
  </div>
}

// Screen pixels for each unit of the strip's drawing.
const strip_scale = 0.78

view Strip() {
  live loom = Loom(:flat, shown.seats)
  live width = flat_seat_width * (F64(@loom.seats) + 0.2)
  live band = @loom.lane_width() * F64(@loom.lanes)

  task keep_the_seat_in_view {
    restart on playback.position

    await next_draw()
    frame = page.rect("#strip") else return
    middle = (playback.position + 0.6) * flat_seat_width * strip_scale
    Window.scroll("strip", (middle - frame.width / 2.0).to_int_clamped(0), 0)
  }

  <div class="flat">
    <div id="strip">
      <svg
        viewBox="{-0.6 * flat_seat_width} {-@band / 2.0 - 80.0} {@width} {@band + 100.0}"
        width={@width * strip_scale}
        role="group"
        aria-label="The guests and their words"
      >
        <Cloth loom={@loom} cards_at={-@band / 2.0 - 40.0}/>
      </svg>
    </div>
    <Plate/>
  </div>
}
