// The middle of the table, where the sentence changes as it goes from seat to seat.
import icons { Icon }
import unicode
import /site/src/drawing/fitting { Speaker, sentence_scale }
import /site/src/drawing/morph { morph }
import /site/src/rules/phrases { phrase }
import /site/src/state/names { ems_on_plate }
import /site/src/state/playback
import /site/src/state/shown
import ./coronation { Coronation }
import ./sentence { Sentence }

pub view Plate() {
  // One size suits the longest version, so that the letters don't jump as the table turns.
  live longest = shown.seats.map(seat => unicode.display_width(phrase(seat.words))).max() else 0
  live scale = sentence_scale(@longest)

  <div class="plate" style.--scale={@scale}>
    if shown.seats.is_empty() {
      <p class="sentence">"Nobody has whispered yet."</p>
    } else {
      if playback.phase == :crowning { <Coronation/> } else { <Version/> }
      <Controls/>
    }
  </div>
}

// The version at the seat that the table is turned to, and who typed it.
view Version() {
  live nearest = playback.position.round().to_int_clamped()
  live ahead = playback.position.ceil().to_int_clamped()
  live part = playback.position - playback.position.floor()
  live name = shown.seats[@nearest].guest.title()
  live speaker = Speaker(ems_on_plate(@name))

  <p class="speaker" style.--name-scale={@speaker.scale} style.max-width="{@speaker.line_ems}em">
    "{@name} {if @nearest == 0 { "whispered" } else { "heard" }}"
  </p>
  <p class="sentence" dir="auto" style.--part={@part.round_to(3)}>
    if @part == 0.0 { <Sentence at={@nearest}/> } else { <MorphInto at={@ahead}/> }
  </p>
}

view MorphInto(at: Int) {
  live pieces = morph(shown.seats[at].changes, shown.hues[at - 1], shown.hues[at])

  for index, piece in @pieces key index {
    <span
      data-motion={piece.motion}
      style.--start-hue={piece.start_hue}
      style.--end-hue={piece.end_hue}
    >
      {piece.text}
    </span>
  }
}

view Controls() {
  live label = match playback.phase {
    :browsing => "Play"
    :playing => "Pause"
    :paused => "Resume"
    :crowning => "Replay"
  }

  <div class="controls">
    <button
      class="ghost icon"
      aria-label="Previous seat"
      disabled={playback.seat == 0}
      on.click={playback.step(-1)}
    >
      <Icon name={icons.chevron_left}/>
    </button>
    <button
      id="play"
      class="primary"
      disabled={shown.seats.size < 2}
      on.click={playback.play_or_pause()}
    >
      if playback.phase == :playing {
        <Icon name={icons.pause}/>
      } else {
        <Icon name={icons.play}/>
      }
      {@label}
    </button>
    <button
      class="ghost icon"
      aria-label="Next seat"
      disabled={playback.seat == playback.last_seat}
      on.click={playback.step(1)}
    >
      <Icon name={icons.chevron_right}/>
    </button>
  </div>
}
