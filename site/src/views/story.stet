// Every version in order, with the changes at the chosen seat and what each of them cost.
import /site/src/rules/changes { Change, blame }
import /site/src/rules/phrases { quoted }
import /site/src/rules/scoring { Scoring }
import /site/src/rules/weave { Seat }
import /site/src/rules/words { Word }
import /site/src/state/game
import /site/src/state/playback
import /site/src/state/shown
import ./arrows { Arrows, Stop }
import ./sentence { Sentence }

pub view Story() {
  live longest_name = shown.seats.map(seat => seat.guest.title().char_count()).max() else 0

  // Only a large window keeps the table in sight while the story scrolls.
  task keep_up_with_the_show {
    run while playback.phase != :browsing
    restart on playback.seat

    await next_draw()
    if Window.matches_media("(min-width: 992px) and (min-height: 608px)") {
      Window.scroll_into_view("retelling-{playback.seat}")
    }
  }

  <ol class="story" style.--longest-name={@longest_name}>
    for at, seat in shown.seats key at { <StoryRow at={at} seat={seat}/> }
  </ol>
  if shown.seats.size < 2 {
    <p class="empty">"A whisper needs two people. Add what they said under Guests."</p>
  }
}

view StoryRow(at: Int, seat: Seat) {
  live is_secret = playback.is_veiled and at > playback.seat
  live is_open = at == playback.seat
  live points = blame(seat.changes)

  <li id="retelling-{at}" class.open={@is_open}>
    <button class="plain" aria-current={@is_open} on.click={playback.visit(at)}>
      <span class="name">{seat.guest.title()}</span>
      if @is_secret {
        <span class="words muted">"· · ·"</span>
      } else {
        <span class="words" dir="auto"><Sentence at={at}/></span>
        <small class="blame">
          if at == 0 { "began it" } else if @points == 0 { "no blame" } else { "{@points} blame" }
        </small>
      }
    </button>
    if @is_open and at > 0 {
      <ul class="changes">
        for index, change in seat.changes key index {
          if change.fate != :kept { <ChangeRow change={change}/> }
        }
        if @points == 0 { <li class="faithful">"Passed on word for word."</li> }
      </ul>
    }
  </li>
}

view ChangeRow(change: Change) {
  sides = [change.said, change.heard].filter(words => not words.is_empty())

  <li>
    <small class="fate">{change.fate.name}</small>
    <span class="what"><Arrows stops={sides.map(words => Stop { text: quoted(words) })}/></span>
    <span class="cost number">{change.cost}</span>
    <small class="working">
      if sides.size == 2 {
        <span class="sounds">
          <Arrows stops={sides.map(words => Stop { text: sounded_out(words) })}/>
        </span>
      }
      <span class="sum">{itemized(change, game.scoring)}</span>
    </small>
  </li>
}

fn sounded_out(words: [Word]) -> Text {
  spoken = words.map(word => word.sounds.map(sound => "{sound}").join(""))
  "/{spoken.join(" ")}/"
}

// Such as "2 letters × 1 + 1 gap × 4".
fn itemized(change: Change, scoring: Scoring) -> Text {
  scoring.charges(change.said, change.heard)
    .map(it => "{it.count.with_noun(it.item.noun, "{it.item.noun}s")} × {it.price}")
    .join(" + ")
}
