import ./evening { Evening }
import ./helpers { Line, message_of }
import ./turns { Turns }

type Few = Int where 0 <= it <= 3

type Step =
  | play(List<Line?>)
  | retell(round: Few, seat: Few, Line?)
  | remove(round: Few, seat: Few)
  | move(round: Few, seat: Few, to: Few)
  | add(round: Few)
  | rename(round: Few, seat: Few)
  | delete(round: Few)
  | reprice(Scoring)

type Steps = List<Step> where it.size <= 10

fn play(edit evening: Evening, versions: [Line?]) {
  var turns = Turns.after(evening.latest().party)
  for version in versions {
    if version is some(line) {
      turns.seal("Sam", message_of(line), evening.guest_ids())
    } else {
      turns.sit_out()
    }
  }

  if turns.unveil() is some(party) { _ = evening.add_round(party) }
}

fn take_step(edit evening: Evening, edit scoring: Scoring, step: Step) {
  rounds = copy evening.rounds
  match step {
    :play(versions) => play(edit evening, versions)
    :retell(round, seat, line) => {
      (round_id, id) = place_of(evening, round, seat) else return
      evening.retell(round_id, id, line.map(it => message_of(it)) else "")
    }
    :remove(round, seat) => {
      (round_id, id) = place_of(evening, round, seat) else return
      evening.remove(round_id, id)
    }
    :move(round, seat, to) => {
      (round_id, id) = place_of(evening, round, seat) else return
      evening.move(round_id, id, to)
    }
    :rename(round, seat) => evening.rename((place_of(evening, round, seat) else return).1, "Al")
    :add(round) => _ = evening.add_guest(rounds[round % rounds.size].id, [])
    :delete(round) => evening.delete_round(rounds[round % rounds.size].id)
    :reprice(prices) => scoring = prices
  }
}

fn place_of(evening: Evening, round: Few, seat: Few) -> (Int, Int)? {
  chosen = evening.rounds[round % evening.rounds.size]
  (chosen.id, (try chosen.party.guests.get(seat)).id)
}

// The tally as someone would keep it on paper, from each round's Standings.
fn on_paper(evening: Evening, scoring: Scoring) -> Map<Int, Total> {
  var paper = Map<Int, Total>()
  for round in evening.rounds {
    for guest in round.party.guests {
      blank = Total {
        id: guest.id,
        name: guest.title(),
        rounds: 0,
        crowns: 0,
        blame: 0,
        invention: 0,
      }

      if not paper.has(guest.id) { paper[guest.id] = blank }
    }

    seats = weave(round.party.guests, scoring)
    rows = standings(seats)
    for row in rows {
      edit total = paper[seats[row.seat].guest.id]
      total.rounds += 1
      total.blame += row.blame
      total.invention += row.invention
      if row.invention > 0 and rows.all(it => it.invention <= row.invention) { total.crowns += 1 }
    }
  }

  paper
}

test "after any edits, the tally and the lead are those of one that's kept on paper" (
  steps: Steps,
) {
  var evening = Evening(Party()), scoring = Scoring {}, sheets = List<Sheet>()
  play(edit evening, [[:nice], [:mice], [:mice, :ice]])
  play(edit evening, [[:fine], [:vine], none, [:vine]])
  for step in steps {
    take_step(edit evening, edit scoring, step)
    sheets = evening.rounds.map(round => sheet_for(round.party, scoring, sheets))
    totals = tally(evening.guests(), sheets.flat_map(sheet => sheet.scores))
    paper = on_paper(evening, scoring)
    expect totals.size == paper.size and Map.of(totals, total => (total.id, total)) == paper

    most_crowns = totals.map(it => it.crowns).max() else 0
    contenders = totals.filter(it => it.crowns == most_crowns and most_crowns > 0)
    most_invention = contenders.map(it => it.invention).max()
    expect leaders(totals) == contenders.filter(it => it.invention == most_invention)
  }
}
