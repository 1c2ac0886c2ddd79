import test_tabs { BoundingBox, BrowserTab, css, wait }
import /site/src/helpers { open_party, take_turn }
import /site/src/rules/party { Message, Name, Party }
import /site/src/rules/scoring { Scoring }

with test_tabs

fn open_lines(lines: [(Name, Message)], scoring: Scoring = Scoring {}) -> BrowserTab {
  tab = open_party(Party.seating(lines) else panic("too many"), scoring: scoring)
  tab.set_reduced_motion(true)
  tab.set_frame_rate(1)
  tab
}

fn as_shown(text: Str) -> Text { text.replace("\u{2069}", "") }

fn is_drawn_before(one: BoundingBox, other: BoundingBox) -> Bool {
  middle = one.y + one.height / 2.0
  middle < other.y or (middle < other.y + other.height and one.x + one.width <= other.x + 1.0)
}

// An arrow points to the right, so what it's from has to be drawn before it, and what it's to
// after.
fn check_arrows(tab: BrowserTab, within: Str, stops: List<Text>) {
  expect tab.texts(css("{within} .stop")) == stops.map(it => as_shown(it))
  boxes = tab.bounding_boxes(css("{within} :is(.stop, .arrow)"))
  expect boxes.size == 2 * stops.size - 1
  for at in 1..boxes.size { expect is_drawn_before(boxes[at - 1], boxes[at]) }
}

test "a change's arrows run from what was said to what was heard, in Hebrew and Arabic" {
  (said, heard) = each((Message("חלב"), Message("כלב")), (Message("قلب"), Message("كلب")))
  tab = open_lines([("דנה", said), ("יוסי", heard), ("רון", heard)])
  tab.click("Turn to יוסי")
  check_arrows(tab, ".what", [said, heard])
  check_arrows(tab, ".sounds", ["/{said}/", "/{heard}/"])
  tab.click("Play")
  wait(10s)
  check_arrows(tab, ".deed", [said, heard])
}

test "a next round's arrows run the way that the whisper goes, between Hebrew names" {
  dana = Name(each("דנה", "Dana"))
  tab = open_lines([(dana, "חלב"), ("יוסי", "כלב"), ("רון", "כלב")])
  tab.click("Next round")
  check_arrows(tab, "dialog", ["יוסי", "רון", dana])
  for name in ["יוסי", "רון"] { take_turn(tab, :called(name), "milk") }
  check_arrows(tab, "dialog", ["יוסי", "רון"])
}

// Each kind of text that a browser orders in its own way, and whether it reads from the right. The
// last two have the invisible controls that a paste can bring along, and leave unmatched.
const scripts: List<(Text, Bool)> = [
  ("milk", false), ("חלב", true), ("قلب", true), ("123", false), ("١٢٣", false), ("🐙", false),
  ("חלב2go", true), ("goחלב", false), ("א\u{202e}ב", true), ("א\u{2069}ב", true),
]

test "every arrow runs forward between any two scripts, and each side keeps its own direction" {
  set_time_limit(120s)

  // One script takes turns with five others, so it comes both before and after each of them.
  (one, others) = (each(scripts), each(scripts[..5].list(), scripts[5..].list()))
  line = others.flat_map(other => [one, ("{other.0}{other.0}", other.1)]) + [one]
  texts = line.map(it => it.0)

  // At these prices each word is misheard as the next, and isn't lost.
  prices = Scoring { sound: 1, stray: 9 }
  tab = open_lines(texts.map(it => (Name(it), Message(it))), scoring: prices)
  for at in 1..line.size {
    tab.click(css("#retelling-{at} button"))
    pair = line[at - 1..at + 1]
    check_arrows(tab, ".what", pair.map(it => it.0))
    check_arrows(tab, ".sounds", tab.texts(css(".sounds .stop")))
    expect tab.texts(css(".what .stop:dir(rtl)"))
      == pair.filter(it => it.1).map(it => as_shown(it.0))
  }

  tab.click("Next round")
  check_arrows(tab, "dialog", texts[1..] + texts[..1])
  for _ in 0..3 { tab.click("Sit this one out") }
  check_arrows(tab, "dialog", texts[1..4])
}

test "no screen has an arrow that isn't one of those" {
  tab = open_lines([("Ann", "old cat"), ("Bo", "old bat")])
  tab.click("Play")
  wait(10s)
  var seen = 0
  for button in ["Guests", "Standings", "Scoring", "Story", "Next round", "Sit this one out"] {
    tab.click(button)
    arrows = tab.screen().char_list().count(it => it is '\u{2190}'..='\u{21ff}')
    expect arrows == tab.texts(css(".arrow")).size
    seen += arrows
  }

  expect seen > 0
}
