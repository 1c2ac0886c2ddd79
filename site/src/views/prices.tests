// Holds the figures on the page to a slow model of the Scoring tab's words. All that the model
// takes from the real code is the guess at how a word sounds.
import test_tabs { BrowserTab, css }
import /site/src/helpers { open_game, rows_in }
import /site/src/rules/helpers as games { Line, message_of, number_names }
import /site/src/rules/party { Message }
import /site/src/rules/sounds { sounds_of }

with test_tabs

// If these words change, so must the model below, and `displayed_cost` in rules/scoring.stet.
test "the Scoring tab says what the claims take it to say, beside the right prices" {
  tab = open_game(["cat"], scoring: Scoring { letter: 2, sound: 3, gap: 5, stray: 7 })
  tab.click("Scoring")
  expect tab.texts(css(".prices label > :not(input)")).chunks(3).map(row => row.join(": ")) == [
    "Letter: 2: For each letter swapped, added or dropped in a misheard word.",
    "Sound step: 3: Hearing a close sound, such as b for p or one vowel for another, is one step. Any other sound swapped, added or dropped is two.",
    "Gap: 5: For each space that opens in a split, or closes in a join.",
    "Stray letter: 7: For each letter of a word that vanishes, or appears from nowhere.",
  ]
  expect tab.texts(css(".prices p")) == [
    "Each version is lined up with the one before it in the way that costs least at these prices. Words stay in order, and one can split into two or three, or be joined from as many.",
    "A word that survives is free. So are capitals, and the punctuation around a word.",
    "Punctuation inside a word parts it as a space would, and is free too. But one apostrophe, one full stop, or one mark between two digits stays in its word, and counts as a letter.",
    "A whole number from 0 to 99 in figures counts as its English name, and an “&” by itself counts as “and”. So “21” is the two words of “twenty-one”.",
  ]
}

// The words that are said for a message, or for one side of a change, such as "21 (one)".
fn model_words(text: Str) -> List<Text> {
  names = number_names()
  (text.cut('(').1?.trim_suffix(")") else text).words().list().flat_map(word => {
    number = List.filled_by(100, n => "{n}").find_where(it => it == word)
    name = if number is some(n) { names[n] } else if word == "&" { Text("and") } else { Text(word) }
    if name == "-" { [name] } else { name.split('-').list().map(it => Text(it)) }
  })
}

// The cheapest way from `a` to `b`, where a swap within one of `families` is one step.
fn model_steps(a: [Char], b: [Char], slip: Int, families: [Str]) -> Int {
  var steps = Map<(Int, Int), Int>()
  for i in reverse 0..=a.size {
    for j in reverse 0..=b.size {
      var ways = List<Int>()
      if i < a.size { ways.push(slip + steps[(i + 1, j)]) }
      if j < b.size { ways.push(slip + steps[(i, j + 1)]) }
      if i < a.size and j < b.size {
        is_close = families.any(it => it.contains("{a[i]}") and it.contains("{b[j]}"))
        ways.push(
          steps[(i + 1, j + 1)] + if a[i] == b[j] { 0 } else if is_close { 1 } else { slip }
        )
      }

      steps[(i, j)] = ways.min() else 0
    }
  }

  steps[(0, 0)]
}

// Each count that's charged for, with its noun and its price.
fn model_sum(said: [Text], heard: [Text], prices: Scoring) -> List<(Int, Text, Int)> {
  (before, after) = (said.join("").char_list(), heard.join("").char_list())
  if heard.is_empty() { return [(before.size, "stray letter", prices.stray)] }
  if said.is_empty() { return [(after.size, "stray letter", prices.stray)] }

  families = ["aeiouāēīōū", "bp", "dt", "gk", "fvθ", "szʃčj", "mnŋ", "lrw"]
  (spoken, echoed) = (said.flat_map(it => sounds_of(it)), heard.flat_map(it => sounds_of(it)))
  [
    (model_steps(before, after, 1, []), "letter", prices.letter),
    (model_steps(spoken, echoed, 2, families), "sound step", prices.sound),
    ((said.size - heard.size).abs(), "gap", prices.gap),
  ]
}

fn model_cost(said: [Text], heard: [Text], prices: Scoring) -> Int {
  model_sum(said, heard, prices).sum(((count, _, price)) => count * price)
}

fn model_blame(said: [Text], heard: [Text], prices: Scoring) -> Int {
  var costs = List<Int>()
  for taken in 0..=min(3, said.size) {
    for given in 0..=min(3, heard.size) {
      if taken != 1 and given != 1 { continue }
      rest = model_blame(said[taken..], heard[given..], prices)
      costs.push(model_cost(said[..taken], heard[..given], prices) + rest)
    }
  }

  costs.min() else 0
}

// Whether striking out some of `said` can leave `heard`.
fn model_is_loss(said: [Text], heard: [Text]) -> Bool {
  if said.is_empty() or heard.is_empty() { return heard.is_empty() }
  model_is_loss(said[1..], if said[0] == heard[0] { heard[1..] } else { heard })
}

// Checks each change that the Story lists at the open seat, and returns whether it's just a loss,
// and its cost.
fn checked_changes(tab: BrowserTab, prices: Scoring) -> List<(Bool, Int)> {
  (sides, sums, costs) = (tab.texts(css(".what")), tab.texts(css(".sum")), tab.texts(css(".cost")))
  var found = List<(Bool, Int)>()
  for i, fate in tab.texts(css(".fate")) {
    (left, right) = sides[i].cut_text(" → ")
    (before, after) = if fate == "appeared" { ("", left) } else { (left, right else "") }
    (said, heard) = (model_words(before), model_words(after))
    working = model_sum(said, heard, prices)
      .filter(((count, _, _)) => count > 0)
      .map(((count, noun, price)) => "{count} {noun}{if count > 1 { "s" } else { "" }} × {price}")
    cost = model_cost(said, heard, prices)
    expect sums[i] == working.join(" + ") and costs[i] == "{cost}"
    found.push((model_is_loss(said, heard), cost))
  }

  found
}

fn check_figures(messages: [Message], prices: Scoring) {
  tab = open_game(messages, scoring: prices)
  names = tab.texts(css(".story .name"))
  var rows = List<(Text, Int, Int)>()
  for at in 1..messages.size {
    tab.click(css("#retelling-{at} button"))
    changes = checked_changes(tab, prices)
    (said, heard) = (model_words(messages[at - 1]), model_words(messages[at]))
    lowest = model_blame(said, heard, prices)
    expect changes.sum(((_, cost)) => cost) == lowest
    expect tab.texts(css(".open .blame"))
      == [if lowest == 0 { "no blame" } else { "{lowest} blame" }]
    lost = changes.sum(((is_loss, cost)) => if is_loss { cost } else { 0 })
    caught_nothing = messages[at].char_list().all(mark => "?!.-".contains("{mark}"))
    is_forgetful = caught_nothing or model_is_loss(said, heard)
    rows.push((names[at], lowest, if is_forgetful { 0 } else { lowest - lost }))
    expect model_is_loss(said, heard) or lost < lowest
  }

  shown = rows_in(tab, "Standings").map(cells => "{cells[0]} {cells[2]} {cells[3]}")
  expect shown.sorted() == rows.map(row => "{row.0} {row.1} {row.2}").sorted()
  winners = rows.filter(row => row.2 > 0 and rows.all(other => other.2 <= row.2))
  expect tab.texts(css(".crowned")).sorted() == winners.map(row => row.0).sorted()
}

test "the figures for every kind of change are those that the Scoring tab describes" {
  messages: List<Message> = [
    "we get together", "we get to get her", "wet together", "old vet together", "old vet together",
    "thin together", "fin",
  ]
  check_figures(messages, each(Scoring {}, Scoring { letter: 2, sound: 3, gap: 5, stray: 7 }))
}

test "the figures for numbers are those that the Scoring tab describes" {
  messages: List<Message> = [
    "21 & 2", "twenty one and two", "31 an too", "30 & 12", "dirty 92", "19 2", "90", "100 07",
    "99 7",
  ]
  check_figures(messages, each(Scoring {}, Scoring { letter: 2, sound: 3, gap: 5, stray: 7 }))
}

test "a message of punctuation is charged as one word, and is no invention" {
  messages: List<Message> = ["old vet", "???", "...", "thin vet", "-", "%", "?!", "?!", "&"]
  check_figures(messages, each(Scoring {}, Scoring { letter: 2, sound: 3, gap: 5, stray: 7 }))
}

test "the figures of any game, at any prices, are those that the Scoring tab describes" (
  a: Line,
  b: Line,
  c: Line,
  d: Line,
  prices: Scoring,
) {
  set_time_limit(120s)
  check_figures([a, b, c, d].map(line => message_of(line)), prices)
}
