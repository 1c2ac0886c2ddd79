// Everyone's figures for the whole evening, and how each round went.
import icons { Icon }
import extra/data_table { Query, column }
import /site/src/rules/evening { Round, most_rounds }
import /site/src/rules/party { most_guests }
import /site/src/rules/tally { Score, Total }
import /site/src/rules/weave { has_typed }
import /site/src/state/figures { evening_figures }
import /site/src/state/game
import /site/src/state/playback

pub view Evening() {
  if playback.is_veiled {
    <div class="empty">
      <p>"The tally would give the ending away, so it waits for the show."</p>
      <button on.click={playback.visit(playback.seat)}>"End the show"</button>
    </div>
  } else {
    <Results/>
  }
}

view Results() {
  live figures = evening_figures()

  <div class="evening stack">
    <Tally totals={@figures.totals} leading={@figures.leading}/>
    <ol class="recaps">
      for at, round in game.evening.rounds {
        <Recap number={at + 1} round={round} scores={@figures.sheets[at].scores}/>
      }
    </ol>
  </div>
}

view Tally(totals: List<Total>, leading: List<Total>) {
  // The rows come in the order of the lead. One page has room for everyone, even if each round has
  // different guests.
  var query = Query { page_size: most_rounds * most_guests }
  live columns = [
    column("name", "Guest"),
    column("rounds", "Listened", numeric: true),
    column("crowns", "Crowns", numeric: true),
    column("blame", "Blame", numeric: true),
    column("invention", "Invention", numeric: true),
  ]
  live table = data_table.table(
    totals,
    total => "{total.id}",
    @columns,
    query: @query,
    on.query: @query = value,
  )

  <data_table.Table
    table={@table}
    label="The evening's tally"
    empty="Nobody is here."
    cards={false}
  >
    view cell(total, field) {
      if field == "name" {
        <Entrant name={total.name} is_leader={leading.any(it => it.id == total.id)}/>
      } else {
        "{@table.cell_text(total, field)}"
      }
    }
  </data_table.Table>
  <p class="muted">
    "The leader has the most crowns, and among those the most invention. Any who are still level share the lead, and with no crowns, nobody leads. Listened counts the rounds that a guest neither began nor sat out."
  </p>
}

view Entrant(name: Str, is_leader: Bool) {
  <span class="entrant" class.leader={is_leader}>
    {name}
    if is_leader {
      <span role="img" aria-label="leader"><Icon name={icons.trophy}/></span>
    }
  </span>
}

view Recap(number: Int, round: Round, scores: List<Score>) {
  live speakers = round.party.guests.filter(has_typed)
  live winners = @speakers.filter(guest => scores.any(it => it.id == guest.id and it.is_crowned))

  <li>
    <h2>"Round {number}"</h2>
    <p class="winners" class.muted={@winners.is_empty()}>
      if @winners.is_empty() {
        "Nobody was crowned"
      } else {
        "Crowned: {@winners.map(guest => guest.title()).join(" & ")}"
      }
    </p>
    if @speakers.first() is some(first) and @speakers.last() is some(last) {
      <dl>
        <dt>"First"</dt>
        <dd dir="auto">{first.message}</dd>
        <dt>"Last"</dt>
        <dd dir="auto">{last.message}</dd>
      </dl>
    }
  </li>
}
