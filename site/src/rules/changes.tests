import ./scoring { Scoring }
import ./words { words_of }

fn changes_between(said: Str, heard: Str) -> List<Change> {
  changes_in(Whisper { said: words_of(said), heard: words_of(heard), scoring: Scoring {} })
}

test "every fate is named, and charged for" {
  changes = changes_between("old cat will advance on to Rome", "bat will a dance onto Rome now")
  expect changes.map(change => (change.fate.name, change.cost)) == [
    ("vanished", 9), ("changed", 5), ("kept", 0), ("split", 9), ("joined", 6), ("kept", 0),
    ("appeared", 9),
  ]
  expect blame(changes) == 38
  expect invention(changes) == 29
}

test "capitals and punctuation earn no blame" {
  changes = changes_between("no no no, Nanette", "No! No no nanette.")
  expect changes.size == 4 and changes.all(change => change.fate == :kept)
}

expect blame(changes_between("knight", "night")) == 1

test "versions that look the same, or differ by a capital, earn no blame" {
  (said, heard) = each(
    ("I ❤ you", "I ❤\u{fe0f} you"),
    ("hello!", "hello!\u{200e}"),
    ("whisper", "whis\u{ad}per"),
    ("iyi geceler", "İyi geceler"),
  )
  expect blame(changes_between(said, heard)) == 0
}

test "punctuation earns no blame when there's a space before it" {
  (said, heard) = each(("quoi?", "quoi ?"), ("wait, what", "wait - what"), ("« oui »", "oui"))
  expect blame(changes_between(said, heard)) == 0
}

test "a number that loses its point or its sign has changed" {
  (said, heard) = each(("add .5 grams", "add 5 grams"), ("-$5", "$5"), ("–5 degrees", "5 degrees"))
  expect blame(changes_between(said, heard)) > 0
}

test "a mark between two words earns no blame, with or without spaces" {
  (one, other) = each(
    ("wait...what", "wait what"),
    ("wait—what", "wait — what"),
    ("COVID-19", "COVID 19"),
    ("jack-in-the-box", "jack in the box"),
  )
  expect blame(changes_between(one, other)) == 0 and blame(changes_between(other, one)) == 0
}
