import test_tabs { BrowserTab, becomes_true, css, wait }
import /site/src/helpers { check_plate, evening_from, open_game, open_guests, open_saved }
import /site/src/rules/party { Message, Name, Party, longest_name }
import /site/src/rules/scoring { Scoring }
import /site/src/state/game { Game }

with test_tabs

fn plate(tab: BrowserTab) -> Text { tab.texts(css(".plate p")).join(": ") }

test "choosing a seat turns it to the top, and morphs the sentence on the way" {
  tab = open_game(["the cat", "the bat", "a bat", "a bath"])
  expect plate(tab) == "Ann whispered: the cat" and tab.is_disabled("Previous seat")
  tab.click("Next seat")
  wait(300ms)
  expect tab.texts(css("[data-motion=leaves]")) == ["c"]
  expect tab.texts(css("[data-motion=arrives]")) == ["b"]

  // This interrupts the first turn.
  tab.click("Turn to Di")
  wait(1s)
  expect plate(tab) == "Di heard: a bath" and tab.is_disabled("Next seat")
  expect tab.attribute(css(".turntable"), "transform") == "rotate(-270.00)"
}

test "between later seats, the morph is of their own two versions" {
  tab = open_game(["the cat", "the bat", "the bit", "the big"])
  tab.click("Turn to Cy")
  wait(1s)
  (button, leaves, arrives) = each(("Next seat", "t", "g"), ("Previous seat", "a", "i"))
  tab.click(button)
  wait(400ms)
  expect tab.texts(css("[data-motion=leaves]")) == [leaves]
  expect tab.texts(css("[data-motion=arrives]")) == [arrives]
}

test "the table turns to whoever is typing" {
  tab = open_guests(["cat", "", "hat"])
  tab.type("What Cy heard", "that")
  wait(1s)
  expect plate(tab) == "Cy heard: that"
}

test "guests can leave while the table is turning to them" {
  tab = open_guests(["cat", "bat"])
  tab.click("Next seat")
  wait(300ms)
  tab.click("Remove Bo")
  expect plate(tab) == "Ann whispered: cat"
  tab.click("Remove Ann")
  expect plate(tab) == "Nobody has whispered yet."
}

test "with reduced motion, the table doesn't spin" {
  tab = open_game(["cat", "bat"])
  tab.set_reduced_motion(true)
  tab.click("Next seat")
  expect plate(tab) == "Bo heard: bat"
}

test "Play visits every seat in order, and then crowns the most inventive listener" {
  set_time_limit(120s)
  tab = open_game(["cat", "bat", "big bad wolf", "big bad woof"])
  tab.click("Turn to Cy")
  tab.click("Play")
  for line in [
    "Ann whispered: cat",
    "Bo heard: bat",
    "Cy heard: big bad wolf",
    "Di heard: big bad woof",
  ] {
    expect becomes_true(4s, () => plate(tab) == line)
    expect tab.count(css(".coronation")) == 0
  }

  wait(3s)
  expect plate(tab).starts_with("Cy: most inventive listener")
  expect tab.attribute("Turn to Cy", "aria-current") == "true"
  tab.click("Replay")
  expect plate(tab) == "Ann whispered: cat"
}

test "the finale says who won and why, or why nobody did" {
  (last, finale) = each(
    (Message("old bat"), "Cy: most inventive listener: cat → bat"),
    (Message("old cat nap"), "Cy: most inventive listener: “nap”, from nowhere"),
    (Message("Old cat!"), "A perfect whisper: Every word survived, so nobody is crowned."),
    (Message("cat"), "No crown tonight: Words went missing, but nobody invented any."),
  )
  tab = open_game(["old cat", "old cat", last])
  tab.click("Play")
  wait(8s)
  expect plate(tab) == finale
}

test "the finale names the winner's costliest invention, and not a costlier loss" {
  tab = open_game(["enormous and cat and dog and pen", "and bat and frog and ten", "and bat"])
  tab.click("Play")
  wait(9s)
  expect plate(tab) == "Bo: most inventive listener: dog → frog"
}

test "the finale doesn't name a loss that's shown as a join" {
  tab = open_game(["the enormous cat sat", "the cat mat"], scoring: Scoring { stray: 6 })
  tab.click("Play")
  wait(6s)
  expect plate(tab) == "Bo: most inventive listener: sat → mat"
}

test "no space is added after a hyphen, in the sentence, the morph or the finale" {
  tab = open_game(["my mother-in-law", "my motherinlaw"])
  expect plate(tab) == "Ann whispered: my mother-in-law"
  tab.click("Next seat")
  wait(300ms)
  expect tab.texts(css("[data-motion=leaves]")) == ["-", "-"]
  expect tab.texts(css(".sentence")) == ["my mother-in-law"]
  tab.click("Play")
  wait(6s)
  expect plate(tab) == "Bo: most inventive listener: mother-in-law → motherinlaw"
}

test "listeners who tie share the crown" {
  tab = open_game(["cat", "bat", "cat"])
  tab.click("Play")
  wait(8s)
  expect plate(tab) == "Bo & Cy: share the crown for invention"
}

test "a paused show waits, and keeps the later seats secret" {
  tab = open_game(["cat", "bat", "hat"])
  tab.click("Play")
  tab.click("Pause")
  wait(1m)
  expect plate(tab) == "Ann whispered: cat" and tab.texts(css(".bead text")) == ["cat"]
  tab.click("Next seat")
  wait(1m)
  expect tab.texts(css(".bead text")) == ["cat", "bat"]
  tab.click("Resume")
  expect becomes_true(4s, () => plate(tab) == "Cy heard: hat")
}

test "the show ends if its last listener leaves" {
  tab = open_game(["cat", "bat"])
  tab.click("Play")
  tab.click("Guests")
  tab.click("Remove Bo")
  wait(5s)
  expect plate(tab) == "Ann whispered: cat" and tab.is_disabled("Play")
}

// Everyone has this name, and every listener shares the crown of every round.
fn open_namesakes(name: Name, guests: Int, rounds: Int = 1, ending: Str = "") -> BrowserTab {
  messages = ["the cat sat on the mat", "the bat sat on the hat"].map(it => Message(it + ending))
  party = Party.seating(List.filled_by(guests, at => (name, messages[at % 2]))) else panic("full")
  tab = open_saved(Game { evening: evening_from(List.filled(rounds, party)) })
  tab.set_reduced_motion(true)
  tab.set_frame_rate(1)
  tab
}

test "a name of 16 Ws is all on the plate, at each seat and in the finale" {
  name = Name("W".repeat(longest_name))
  tab = open_namesakes(name, 2)
  tab.resize(each(1280, 390), 800)
  for (button, start) in [("Story", " whispered"), ("Next seat", " heard"), ("Play", ": most")] {
    tab.click(button)
    wait(10s)
    expect plate(tab).starts_with("{name}{start}")
    check_plate(tab)
  }
}

// From narrow letters to the widest, and a name that breaks badly between lines.
fn long_names() -> List<Name> {
  "iwW@Ǆ猫🐙ش‱﷽".char_list().map(letter => Name("{letter}".repeat(longest_name)))
    + [Name("W WWWWWWWWWWWW W")]
}

fn check_every_plate(tab: BrowserTab) {
  for width in [1280, 390] {
    tab.resize(width, 800)
    for button in ["Unrolled", "Table", "Zoom in"] {
      tab.click(button)
      check_plate(tab)
    }
  }
}

test "the longest names of any script stay on the plate, above a long sentence" {
  set_time_limit(120s)
  ending = " and then it went home".repeat(5)
  check_every_plate(open_namesakes(each(long_names()), 2, ending: ending))
}

test "they stay on it in the finale too, however many share the crown or the lead" {
  set_time_limit(120s)
  name = each(long_names())
  (guests, rounds) = each((2, 1), (2, 2), (4, 1), (12, 1))
  tab = open_namesakes(name, guests, rounds: rounds)
  tab.click("Play")
  wait(40s)
  expect tab.texts(css(".coronation .title")) == [List.filled(guests - 1, Text(name)).join(" & ")]
  check_every_plate(tab)
}
