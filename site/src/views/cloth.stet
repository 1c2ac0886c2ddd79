// The threads and the words on them, in either layout.
import browser
import /site/src/drawing/beads { Bead, beads_for, line_height }
import /site/src/drawing/loom { Layout, Loom }
import /site/src/drawing/threads { Thread, threads_into }
import /site/src/rules/lineage { Spot }
import /site/src/rules/weave { Seat }
import /site/src/state/names { fitted_card }
import /site/src/state/playback
import /site/src/state/shown
import /site/src/state/tracing
import ./yarn { Yarn }

// `cards_at` is how far across the band the guests' place cards stand.
pub view Cloth(loom: Loom, cards_at: F64) {
  <g class="threads" stroke-width={(loom.lane_width() * 0.1).clamp(0.8, 3.0)} aria-hidden="true">
    for at in 1..shown.seats.size { <ThreadsInto loom={loom} at={at}/> }
  </g>
  if playback.is_veiled { <Veil loom={loom}/> }
  for at, seat in shown.seats key at {
    <Place loom={loom} at={at} seat={seat} cards_at={cards_at}/>
  }
}

// A strip of felt over the threads that the show hasn't reached, so that they seem to be spun as it
// goes.
view Veil(loom: Loom) {
  <path
    class="veil"
    d={loom.midline(playback.position, F64(playback.last_seat) + 0.5)}
    stroke-width={loom.lane_width() * (F64(loom.lanes) + 0.5)}
  />
}

view ThreadsInto(loom: Loom, at: Int) {
  live threads = threads_into(loom, at, shown.seats[at].changes, shown.hues[at - 1], shown.hues[at])

  <g data-into={at}>
    for index, thread in @threads key index {
      <Yarn thread={thread} is_dimmed={is_dimmed(thread, at)}/>
    }
  </g>
}

fn is_dimmed(thread: Thread, at: Int) -> Bool {
  (thread.from is some(said) and tracing.is_dimmed(at - 1, said))
    or (thread.to is some(heard) and tracing.is_dimmed(at, heard))
}

// A guest's place card, and their words in a line from it.
view Place(loom: Loom, at: Int, seat: Seat, cards_at: F64) {
  live beads = beads_for(loom, seat.words)
  live middle = loom.point(F64(at), 0.0)
  live degrees = loom.degrees(F64(at))
  live tilt = loom.degrees(F64(at) - playback.position).floor_mod(360.0)

  // Words on the near side of the table are turned round, so that none is upside down.
  live flip = if 91.0 < @tilt < 269.0 { 180 } else { 0 }

  <g
    class="place"
    class.unreached={playback.is_veiled and F64(at) > playback.position + 0.3}
    data-seat={at}
    transform="translate({@middle.x} {@middle.y}) rotate({@degrees})"
  >
    <g transform="translate(0 {cards_at}) rotate({@flip})">
      <PlaceCard key={seat.guest.title()} layout={loom.layout} at={at} name={seat.guest.title()}/>
    </g>
    for bead in @beads key bead.first {
      <g transform="translate(0 {bead.across}) rotate({@flip})">
        <WordBead bead={bead} spot={Spot { seat: at, word: bead.first }}/>
      </g>
    }
  </g>
}

view WordBead(bead: Bead, spot: Spot) {
  (width, height, line) = (bead.width, bead.height, bead.font_size * line_height)

  <g
    class="bead"
    role="button"
    tabindex={if spot.seat == playback.seat { 0 } else { -1 }}
    class.dimmed={
      tracing.is_dimmed(spot.seat, bead.first) and tracing.is_dimmed(spot.seat, bead.last)
    }
    style.--hue={bead.hue(shown.hues[spot.seat])}
    on.pointerenter={tracing.point_at(spot)}
    on.pointerleave={tracing.point_at(none)}
    on.keydown.enter={tracing.hold_or_release(spot)}
    on.keydown.space.prevent={tracing.hold_or_release(spot)}
    on.click={
      // A click anywhere else on the stage lets go.
      event.stop_propagation()
      tracing.hold_or_release(spot)
    }
  >
    <rect
      x={-width / 2.0}
      y={-height / 2.0}
      width={width}
      height={height}
      rx={line / 2.0}
      stroke-width={line / 22.0}
    />
    <text font-size={bead.font_size}>{bead.text}</text>
  </g>
}

view PlaceCard(layout: Layout, at: Int, name: Str) {
  live fitted = fitted_card(layout, name)
  live card = @fitted.card

  <g
    class="place-card"
    role="button"
    tabindex="0"
    aria-label="Turn to {name}"
    aria-current={playback.seat == at}
    on.click={playback.visit(at)}
    on.keydown.enter={playback.visit(at)}
    on.keydown.space.prevent={playback.visit(at)}
  >
    <rect x={-@card.width / 2.0} y="-19" width={@card.width} height="38" rx="6"/>
    <text font-size={@card.font_size} on.mount={@fitted.measure(element)}>{name}</text>
  </g>
}
