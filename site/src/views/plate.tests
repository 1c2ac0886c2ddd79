import test_tabs { BrowserTab, css, wait }
import /site/src/helpers { open_game }

with test_tabs

fn plate(tab: BrowserTab) -> Text { tab.texts(css(".plate p")).join(": ") }

test "choosing a seat turns it to the top, and morphs the sentence on the way" {
  tab = open_game(["the cat", "the bat", "a bat", "a bath"])
  expect plate(tab) == "Ann whispered: the cat" and tab.is_disabled("Previous seat")
  tab.click("Next seat")
  wait(300ms)
  expect tab.texts(css("[data-motion=leaves]")) == ["c"]
  expect tab.texts(css("[data-motion=arrives]")) == ["b"]

  // This interrupts the first turn.
  tab.click("Turn to Di")
  wait(1s)
  expect plate(tab) == "Di heard: a bath" and tab.is_disabled("Next seat")
  expect tab.attribute(css(".turntable"), "transform") == "rotate(-270.00)"
}

test "the table turns to whoever is typing" {
  tab = open_game(["cat", "", "hat"])
  tab.type("What Cy heard", "that")
  wait(1s)
  expect plate(tab) == "Cy heard: that"
}

test "guests can leave while the table is turning to them" {
  tab = open_game(["cat", "bat"])
  tab.click("Next seat")
  wait(300ms)
  tab.click("Remove Bo")
  expect plate(tab) == "Ann whispered: cat"
  tab.click("Remove Ann")
  expect plate(tab) == "Nobody has whispered yet."
}

test "with reduced motion, the table doesn't spin" {
  tab = open_game(["cat", "bat"])
  tab.set_reduced_motion(true)
  tab.click("Next seat")
  expect plate(tab) == "Bo heard: bat"
}
