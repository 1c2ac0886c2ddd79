// Reads the threads as a person would: by where their ends lie among the beads.
import test_tabs { BrowserTab, css, wait }
import /site/src/drawing/loom { Point }
import /site/src/helpers { beads_at, open_game }
import /site/src/rules/party { Message }

with test_tabs

// An end is none if it touches no bead of its seat.
data Drawn { fate: Text, from: Size?, to: Size?, start_hue: F64, end_hue: F64 }

fn numbers_in(tab: BrowserTab, selector: Str, attribute: Str) -> List<F64> {
  text = tab.attribute(css(selector), attribute) else panic("the attribute is missing")
  var spaced = ""
  for letter in text.replace("--hue", "").chars {
    spaced.push_char(if letter is 'M' | 'Q' | '(' | ')' | ':' | ';' { ' ' } else { letter })
  }

  spaced.words().list().filter_map(word => word.to_float())
}

// The place card comes before the beads.
fn holder_of(seat: Int, word: Int) -> Text { "[data-seat='{seat}'] > g:nth-child({word + 2})" }

fn bead_centers(tab: BrowserTab, seat: Int) -> List<Point> {
  [x, y, degrees] = numbers_in(tab, "[data-seat='{seat}']", "transform") else panic("no place")
  angle = degrees.to_radians()
  List.filled_by(beads_at(tab, seat).size, word => {
    [right, down, _] = numbers_in(tab, holder_of(seat, word), "transform") else panic("no bead")
    Point {
      x: x + right * angle.cos() - down * angle.sin(),
      y: y + right * angle.sin() + down * angle.cos(),
    }
  })
}

fn bead_under(beads: [Point], x: F64, y: F64) -> Size? {
  beads.find_where(bead => bead.x.is_near(x, 0.2) and bead.y.is_near(y, 0.2))
}

fn drawn_into(tab: BrowserTab, seat: Int) -> List<Drawn> {
  (said, heard) = (bead_centers(tab, seat - 1), bead_centers(tab, seat))
  List.filled_by(tab.count(css("[data-into='{seat}'] > .thread")), index => {
    thread = "[data-into='{seat}'] > .thread:nth-child({index + 1})"
    plies = ["{thread} .under", "{thread} .under + path"].map(ply => {
      [x, y, .., end_x, end_y] = numbers_in(tab, ply, "d") else panic("a ply has two ends")
      (bead_under(said, x, y), bead_under(heard, end_x, end_y))
    })

    expect plies[0] == plies[1]
    Drawn {
      fate: tab.attribute(css(thread), "data-fate") else panic("a thread has a fate"),
      from: plies[0].0,
      to: plies[0].1,
      start_hue: numbers_in(tab, thread, "style")[0],
      end_hue: numbers_in(tab, "{thread} stop:last-child", "style")[0],
    }
  })
}

// Each kind of change happens past the second seat, and no two neighbors have as many words.
const long_game: List<Message> = [
  "the old cat will advance",
  "the bat will advance",
  "the bat will a dance on to",
  "bat will a chance onto",
  "hat will a chance onto Rome",
]

test "at every seat, each thread runs from the word that was said to the word that was heard" {
  tab = open_game(long_game)
  tab.click(each("Table", "Unrolled"))
  readings = List.filled_by(4, at => {
    (said, heard) = (beads_at(tab, at), beads_at(tab, at + 1))
    drawn_into(tab, at + 1)
      .map(it => "{it.from.map(i => said[i]) else ""}>{it.to.map(i => heard[i]) else ""}")
      .join(" ")
  })

  expect readings == [
    "the>the old> cat>bat will>will advance>advance",
    "the>the bat>bat will>will advance>a advance>dance >on >to",
    "the> bat>bat will>will a>a dance>chance on>onto to>onto",
    "bat>hat will>will a>a chance>chance onto>onto >Rome",
  ]
}

fn hue_of(tab: BrowserTab, seat: Int, word: Int) -> F64 {
  numbers_in(tab, "{holder_of(seat, word)} .bead", "style")[0]
}

test "a thread has the colors of its two words, which differ just if it was misheard" {
  tab = open_game(long_game)
  for seat in 1..long_game.size {
    for thread in drawn_into(tab, seat) {
      if thread.from is some(word) { expect thread.start_hue == hue_of(tab, seat - 1, word) }
      if thread.to is some(word) { expect thread.end_hue == hue_of(tab, seat, word) }
      expect (thread.start_hue != thread.end_hue) == (thread.fate is "changed" | "split" | "joined")
    }
  }
}

// The words that these ends touch, in order. Threads that meet at a word count once.
fn read_off(ends: [Size?], words: [Text]) -> Text {
  var touched = List<Size>()
  for end in ends {
    if end is some(word) and touched.last() != word { touched.push(word) }
  }

  touched.map(word => words[word]).join(" ")
}

fn check_readings(tab: BrowserTab, messages: [Message]) {
  for seat in 1..messages.size {
    threads = drawn_into(tab, seat)
    expect read_off(threads.map(it => it.from), beads_at(tab, seat - 1)) == messages[seat - 1]
    expect read_off(threads.map(it => it.to), beads_at(tab, seat)) == messages[seat]
    expect threads.all(it => it.fate == "kept") == (messages[seat] == messages[seat - 1])
  }
}

test "the threads of a full table still read right after a guest is corrected and one leaves" {
  set_time_limit(120s)
  var messages = long_game + long_game.reversed() + [Message("one"), "won one"]
  tab = open_game(messages)
  check_readings(tab, messages)

  tab.click("Guests")
  messages[6] = "a much longer version than any of the others"
  tab.type("What Gil heard", messages[6])
  _ = messages.remove(2)
  tab.click("Remove Cy")
  wait(1s)
  check_readings(tab, messages)
}
