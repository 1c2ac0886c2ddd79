import ./helpers { seats_for }

test "a word is traced through splits and joins, and stops where it appeared or vanished" {
  seats =
    seats_for(["old advance on to", "a dance on to", "a dance onto Rome", "a chance onto home"])
  (seat, word, traced) = each(
    (0, 0, "old///"),
    (0, 1, "advance/a dance/a dance/a chance"),
    (3, 1, "advance/dance/dance/chance"),
    (1, 3, "to/to/onto/onto"),
    (3, 2, "on to/on to/onto/onto"),
    (3, 3, "//Rome/home"),
  )
  spots = lineage(seats, Spot { seat, word })
  var lit = List.filled(seats.size, List<Text>())
  for at, place in seats {
    for index, typed in place.words {
      if spots.has(Spot { seat: at, word: index }) { lit[at].push(typed.own_text) }
    }
  }

  expect lit.map(words => words.join(" ")).join("/") == traced
}
