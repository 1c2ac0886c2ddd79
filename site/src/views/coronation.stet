// The end of the show.
import /site/src/rules/changes { Change, blame, is_new }
import /site/src/rules/party { most_guests }
import /site/src/rules/phrases { quoted }
import /site/src/state/figures { evening_figures }
import /site/src/state/game
import /site/src/state/names { ems_on_plate }
import /site/src/state/shown
import ./arrows { Arrows, Stop }

// The dish has room for about this many ems of the crown's names, if there's no lead beneath them.
const ems_in_the_dish = 80.0

pub view Coronation() {
  live winners = shown.winners.map(at => shown.seats[at].guest.title())
  live names = @winners.join(" & ")
  live ems = ems_together(@winners)

  <div class="coronation" role="status">
    if not shown.winners.is_empty() {
      <Crown/>
      <p class="title" class.crowded={@ems > ems_in_the_dish} style.--ems={@ems}>{@names}</p>
      if shown.winners is [winner] {
        <p>"most inventive listener"</p>
        <BoldestDeed changes={shown.seats[winner].changes}/>
      } else {
        <p>"share the crown for invention"</p>
      }
    } else if shown.seats.all(seat => blame(seat.changes) == 0) {
      <p class="title">"A perfect whisper"</p>
      <p>"Every word survived, so nobody is crowned."</p>
    } else {
      <p class="title">"No crown {if game.round_count > 1 { "this round" } else { "tonight" }}"</p>
      <p>"Words went missing, but nobody invented any."</p>
    }
    if game.round_count > 1 and shown.number == game.round_count {
      <Lead crowned_letters={@names.char_count()} crowned_ems={@ems}/>
    }
  </div>
}

// How wide the names are with " & " between them.
fn ems_together(names: [Text]) -> F64 {
  names.sum(name => ems_on_plate(name)) + 1.3 * F64(max(names.size - 1, 0))
}

// The dish has room for about this many letters of the crown's names and the lead together. Some
// letters are far wider than others, so the names have a limit in ems too.
const letters_with_a_lead = 64
const ems_with_a_lead = 45.0

view Lead(crowned_letters: Int, crowned_ems: F64) {
  live figures = evening_figures()
  live leaders = @figures.leading.map(leader => leader.name)
  live sentence = lead_of(@leaders)
  live is_crowded = crowned_letters + @sentence.char_count() > letters_with_a_lead
    or crowned_ems + ems_together(@leaders) > ems_with_a_lead

  <p class="lead" class.crowded={@is_crowded}>{@sentence}</p>
}

// More than a tableful can only be level if the guests changed between rounds.
fn lead_of(names: [Text]) -> Text {
  match names {
    [] => "Nobody leads the evening"
    [name] => "{name} leads the evening"
    _ if names.size <= most_guests => "{names.join(" & ")} share the lead"
    else => "{names[..most_guests].join(" & ")} & {names.size - most_guests} more share the lead"
  }
}

view BoldestDeed(changes: [Change]) {
  inventions = changes.filter(is_new)
  deed = inventions.max_by(change => change.cost) else panic("a winner has invented something")
  (said, heard) = (Stop { text: quoted(deed.said) }, Stop { text: quoted(deed.heard) })

  <p class="deed">
    if deed.fate == :appeared {
      "“" <Arrows stops={[heard]}/> "”, from nowhere"
    } else {
      <Arrows stops={[said, heard]}/>
    }
  </p>
}

// The crown drops in, in a burst of thread ends.
view Crown() {
  <svg viewBox="-40 -30 80 56" aria-hidden="true">
    for i in 0..36 {
      <g transform="rotate({i * 137})" style.--hue={i * 47} style.--reach={110 + i * 53 % 170}>
        <path class="snippet" d="M0 0q4-6 8 0t8 0t8 0"/>
      </g>
    }
    <g class="crown">
      <path d="M-25 14L-31-15L-14-2L0-22L14-2L31-15L25 14ZM-25 18h50v6h-50Z"/>
      <circle cx="-31" cy="-18" r="4" fill="#ff8fb3"/>
      <circle cx="0" cy="-25" r="4.5" fill="#8fd8ff"/>
      <circle cx="31" cy="-18" r="4" fill="#8fe8a8"/>
    </g>
  </svg>
}
