import ./phrases { phrase }
import ./words { words_of_message }

fn whisper_of(said: Str, heard: Str, scoring: Scoring = Scoring {}) -> Whisper {
  Whisper { said: words_of_message(said), heard: words_of_message(heard), scoring }
}

fn aligned(said: Str, heard: Str, scoring: Scoring = Scoring {}) -> Text {
  whisper = whisper_of(said, heard, scoring)
  align(whisper).links
    .map(link => "{phrase(whisper.said_in(link))}>{phrase(whisper.heard_in(link))}")
    .join(", ")
}

expect aligned("", "") == ""
expect aligned("we advance", "we a dance") == "we>we, advance>a dance"
expect aligned("youth in Asia", "euthanasia") == "youth in Asia>euthanasia"
expect aligned("the old grey cat", "the grey bat") == "the>the, old>, grey>grey, cat>bat"
expect aligned("a dance", "dance") == "a>, dance>dance"
expect aligned("good night", "oh good knight") == ">oh, good>good, night>knight"
expect aligned("cat", "dog") == "cat>dog"
expect aligned("cat", "dog", Scoring { stray: 1 }) == ">dog, cat>"

// Tries every alignment there is, from the front, and without the table of shapes.
fn lowest_by_brute_force(said: [Word], heard: [Word], scoring: Scoring) -> Int {
  var costs = List<Int>()
  for (taken, given) in [(0, 1), (1, 0), (1, 1), (1, 2), (1, 3), (2, 1), (3, 1)] {
    if taken > said.size or given > heard.size { continue }
    rest = lowest_by_brute_force(said[taken..], heard[given..], scoring)
    costs.push(scoring.cost(said[..taken], heard[..given]) + rest)
  }

  costs.min() else 0
}

// These run into each other in many ways.
type Syllable = a | an | ice | nice | cream | scream | icecream | to | get | her | together
type Sentence = List<Syllable> where it.size <= 4

test "no alignment is cheaper" (said: Sentence, heard: Sentence, scoring: Scoring) {
  whisper =
    whisper_of(said.map(it => it.name).join(" "), heard.map(it => it.name).join(" "), scoring)
  expect align(whisper).cost == lowest_by_brute_force(whisper.said, whisper.heard, scoring)
}
