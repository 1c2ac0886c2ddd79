// The end of the show.
import /site/src/drawing/fitting {
  Caption, ems_together, is_crowded, nameless_title_ems, title_scale,
}
import /site/src/rules/changes { Change, blame, is_new }
import /site/src/rules/party { most_guests }
import /site/src/rules/phrases { quoted }
import /site/src/state/figures { evening_figures }
import /site/src/state/game
import /site/src/state/names { ems_on_plate }
import /site/src/state/shown
import ./arrows { Arrows, Stop }

pub view Coronation() {
  live winners = shown.winners.map(at => shown.seats[at].guest.title())
  live title = Caption { text: @winners.join(" & "), names_ems: width_of(@winners) }
  live title_ems = if @winners.is_empty() { nameless_title_ems } else { @title.names_ems }

  live has_lead = game.round_count > 1 and shown.number == game.round_count
  live figures = evening_figures(is_wanted: @has_lead)
  live leaders = @figures.leading.map(leader => leader.name)
  live lead: Caption? = if @has_lead {
    Caption { text: lead_of(@leaders), names_ems: width_of(@leaders) }
  } else {
    none
  }

  live has_outgrown_the_dish = is_crowded(@title, @lead)

  <div
    class="coronation"
    class.tall={@has_lead or @has_outgrown_the_dish}
    class.crowded={@has_outgrown_the_dish}
    style.--title-scale={title_scale(@title_ems)}
    role="status"
  >
    if not shown.winners.is_empty() {
      <Crown/>
      <p class="title">{@title.text}</p>
      if shown.winners is [winner] {
        <p>"most inventive listener"</p>
        <BoldestDeed changes={shown.seats[winner].changes}/>
      } else {
        <p>"share the crown for invention"</p>
      }
    } else if shown.seats.all(seat => blame(seat.changes) == 0) {
      <p class="title">"A perfect whisper"</p>
      <p>"Every word survived, so nobody is crowned."</p>
    } else {
      <p class="title">"No crown {if game.round_count > 1 { "this round" } else { "tonight" }}"</p>
      <p>"Words went missing, but nobody invented any."</p>
    }
    if @lead is some(lead) { <p class="lead">{lead.text}</p> }
  </div>
}

fn width_of(names: [Text]) -> F64 { ems_together(names.map(name => ems_on_plate(name))) }

// More than a tableful can only be level if the guests changed between rounds.
fn lead_of(names: [Text]) -> Text {
  match names {
    [] => "Nobody leads the evening"
    [name] => "{name} leads the evening"
    _ if names.size <= most_guests => "{names.join(" & ")} share the lead"
    else => "{names[..most_guests].join(" & ")} & {names.size - most_guests} more share the lead"
  }
}

view BoldestDeed(changes: [Change]) {
  inventions = changes.filter(is_new)
  deed = inventions.max_by(change => change.cost) else panic("a winner has invented something")
  (said, heard) = (Stop { text: quoted(deed.said) }, Stop { text: quoted(deed.heard) })

  <p class="deed">
    if deed.fate == :appeared {
      "“" <Arrows stops={[heard]}/> "”, from nowhere"
    } else {
      <Arrows stops={[said, heard]}/>
    }
  </p>
}

// The crown drops in, in a burst of thread ends.
view Crown() {
  <svg viewBox="-40 -30 80 56" aria-hidden="true">
    for i in 0..36 {
      <g transform="rotate({i * 137})" style.--hue={i * 47} style.--reach={110 + i * 53 % 170}>
        <path class="snippet" d="M0 0q4-6 8 0t8 0t8 0"/>
      </g>
    }
    <g class="crown">
      <path d="M-25 14L-31-15L-14-2L0-22L14-2L31-15L25 14ZM-25 18h50v6h-50Z"/>
      <circle cx="-31" cy="-18" r="4" fill="#ff8fb3"/>
      <circle cx="0" cy="-25" r="4.5" fill="#8fd8ff"/>
      <circle cx="31" cy="-18" r="4" fill="#8fe8a8"/>
    </g>
  </svg>
}
