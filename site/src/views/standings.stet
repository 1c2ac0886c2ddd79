// Who kept the most, and who invented the most.
import icons { Icon }
import extra/data_table { column }
import /site/src/drawing/dye { gold }
import /site/src/rules/standings { Standing, standings }
import /site/src/state/shown

pub view Standings() {
  live columns = [
    column("name", "Listener"),
    column("kept", "Kept", numeric: true),
    column("blame", "Blame", numeric: true),
    column("invention", "Invention", numeric: true),
  ]
  live rows = standings(shown.seats)
  live table = data_table.table(@rows, row => "{row.seat}", @columns, default_sort: "-invention")

  <div class="standings stack">
    if shown.hues is [first, .., last] {
      <p class="survivors">
        "{last.count(hue => hue == gold)} of {first.size.with_noun("word", "words")} made it all the way round."
      </p>
    }
    <data_table.Table
      table={@table}
      label="Standings"
      empty="Nobody has listened yet."
      cards={false}
    >
      view cell(row, field) {
        match field {
          "name" => <Listener standing={row}/>
          "kept" => "{row.kept} of {row.given}"
          else => "{@table.cell_text(row, field)}"
        }
      }
    </data_table.Table>
    <p class="muted">
      "Blame is the cost of all that a listener changed. Invention leaves out the words that they simply lost, and it decides the crown. A message of nothing but punctuation has none."
    </p>
  </div>
}

view Listener(standing: Standing) {
  live is_crowned = shown.winners.any(at => at == standing.seat)

  <span class="listener" class.crowned={@is_crowned}>
    {standing.name}
    if @is_crowned {
      <span role="img" aria-label="crowned"><Icon name={icons.crown}/></span>
    }
  </span>
}
