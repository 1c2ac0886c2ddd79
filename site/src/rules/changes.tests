import ./scoring { Scoring }
import ./words { words_of_message }

fn changes_between(said: Str, heard: Str) -> List<Change> {
  changes_in(Whisper {
    said: words_of_message(said),
    heard: words_of_message(heard),
    scoring: Scoring {},
  })
}

test "every fate is named, and charged for" {
  changes = changes_between("old cat will advance on to Rome", "bat will a dance onto Rome now")
  expect changes.map(change => (change.fate.name, change.cost)) == [
    ("vanished", 9), ("changed", 5), ("kept", 0), ("split", 9), ("joined", 6), ("kept", 0),
    ("appeared", 9),
  ]
  expect blame(changes) == 38
  expect invention(changes) == 29
}

test "capitals and punctuation earn no blame" {
  changes = changes_between("no no no, Nanette", "No! No no nanette.")
  expect changes.size == 4 and changes.all(change => change.fate == :kept)
}

expect blame(changes_between("knight", "night")) == 1

test "versions that look the same, or differ by a capital, earn no blame" {
  (said, heard) = each(
    ("I ❤ you", "I ❤\u{fe0f} you"),
    ("hello!", "hello!\u{200e}"),
    ("whisper", "whis\u{ad}per"),
    ("iyi geceler", "İyi geceler"),
  )
  expect blame(changes_between(said, heard)) == 0
}

test "punctuation earns no blame when there's a space before it" {
  (said, heard) = each(("quoi?", "quoi ?"), ("wait, what", "wait - what"), ("« oui »", "oui"))
  expect blame(changes_between(said, heard)) == 0
}

test "a number that loses its point or its sign has changed" {
  (said, heard) = each(("add .5 grams", "add 5 grams"), ("-$5", "$5"), ("–5 degrees", "5 degrees"))
  expect blame(changes_between(said, heard)) > 0
}

test "a mark between two words earns no blame, with or without spaces" {
  (one, other) = each(
    ("wait...what", "wait what"),
    ("wait—what", "wait — what"),
    ("COVID-19", "COVID 19"),
    ("jack-in-the-box", "jack in the box"),
  )
  expect blame(changes_between(one, other)) == 0 and blame(changes_between(other, one)) == 0
}

fn told(said: Str, heard: Str) -> Text {
  changes = changes_between(said, heard)
  slips = changes.filter(it => it.fate != :kept).map(it => "{it.fate.name} {it.cost}")
  "{slips.join(", ")}; invention {invention(changes)}"
}

test "a number that's misheard, lost or added is charged by its name" {
  expect told("2 cats", "too cats") == "changed 1; invention 1"
  expect told("15 cats", "50 cats") == "changed 7; invention 7"
  expect told("40 cups", "four tea cups") == "split 7; invention 7"
  expect told("buy 12 eggs", "buy eggs") == "vanished 18; invention 0"
  expect told("buy eggs", "buy 12 eggs") == "appeared 18; invention 18"
}

test "a number with a name of two words is charged word by word" {
  expect told("21 cats", "twenty-one cats") == "; invention 0"
  expect told("twenty one cats", "21 cats") == "; invention 0"
  expect told("21 cats", "20 1 cats") == "; invention 0"
  expect told("21 cats", "22 cats") == told("one cats", "two cats")
  expect told("21 cats", "20 cats") == "vanished 9; invention 0"
  expect told("21 cats", "twentyone cats").starts_with("joined ")
  expect told("cats", "21 cats") == "appeared 18, appeared 9; invention 27"
}

test "any other figure is charged as it was typed" {
  (said, heard, cost) = each(
    ("100 cats", "200 cats", 11),
    ("7:30", "7:40", 11),
    ("3rd", "third", 9),
    ("07", "seven", 21),
    ("-5", "five", 4),
  )
  expect blame(changes_between(said, heard)) == cost
}
