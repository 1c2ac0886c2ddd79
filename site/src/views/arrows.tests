import test_tabs { BoundingBox, BrowserTab, css, wait }
import /site/src/helpers { open_party, press }
import /site/src/rules/party { Message, Name, Party }
import /site/src/rules/scoring { Scoring }

with test_tabs

fn open_lines(lines: [(Name, Message)], scoring: Scoring = Scoring {}) -> BrowserTab {
  tab = open_party(Party.seating(lines) else panic("too many"), scoring: scoring)
  tab.set_reduced_motion(true)
  tab.set_frame_rate(1)
  tab
}

fn is_drawn_before(one: BoundingBox, other: BoundingBox) -> Bool {
  middle = one.y + one.height / 2.0
  middle < other.y or (middle < other.y + other.height and one.x + one.width <= other.x + 1.0)
}

// An arrow points to the right, so what it's from has to be drawn before it, and what it's to
// after.
fn check_arrows(tab: BrowserTab, within: Str, stops: List<Text>) {
  expect tab.texts(css("{within} .stop")) == stops
  boxes = tab.bounding_boxes(css("{within} :is(.stop, .arrow)"))
  expect boxes.size == 2 * stops.size - 1
  for at in 1..boxes.size { expect is_drawn_before(boxes[at - 1], boxes[at]) }
}

test "a change's arrows run from what was said to what was heard, in Hebrew and Arabic" {
  (said, heard) = each((Message("חלב"), Message("כלב")), (Message("قلب"), Message("كلب")))
  tab = open_lines([("דנה", said), ("יוסי", heard), ("רון", heard)])
  tab.click("Turn to יוסי")
  check_arrows(tab, ".what", [said, heard])
  check_arrows(tab, ".sounds", ["/{said}/", "/{heard}/"])
  tab.click("Play")
  wait(10s)
  check_arrows(tab, ".deed", [said, heard])
}

test "a next round's arrows run the way that the whisper goes, between Hebrew names" {
  dana = Name(each("דנה", "Dana"))
  tab = open_lines([(dana, "חלב"), ("יוסי", "כלב"), ("רון", "כלב")])
  tab.click("Next round")
  check_arrows(tab, "dialog", ["יוסי", "רון", dana])
  for _ in 0..2 {
    tab.type(css("#turn-words"), "milk")
    tab.click("Pass it on")
  }

  check_arrows(tab, "dialog", ["יוסי", "רון"])
}
