import test_tabs { css }
import /site/src/helpers { open_game }
import /site/src/rules/party { Message }

with test_tabs

test "the story lists each change at a seat, with sums that add up to its blame" {
  tab = open_game(["old cat will advance on to Rome", "bat will a dance onto Rome now!"])
  tab.click(css(".story > li:last-child button"))
  expect tab.texts(css(".blame")) == ["began it", "38 blame"]
  expect tab.texts(css(".fate")) == ["vanished", "changed", "split", "joined", "appeared"]
  expect tab.texts(css(".what")) == ["old", "cat → bat", "advance → a dance", "on to → onto", "now"]
  expect tab.texts(css(".cost")) == ["9", "5", "9", "6", "9"]
  expect tab.texts(css(".sounds")) == ["/kat/ → /bat/", "/advans/ → /a dans/", "/on tū/ → /onto/"]
  expect tab.texts(css(".sum")) == [
    "3 stray letters × 3",
    "1 letter × 1 + 2 sound steps × 2",
    "1 letter × 1 + 2 sound steps × 2 + 1 gap × 4",
    "1 sound step × 2 + 1 gap × 4",
    "3 stray letters × 3",
  ]
}

test "a mark that's left out of a word can still make a join or a split" {
  (said, heard, row) = each(
    (Message("e-mail me"), Message("email me"), "joined: e-mail → email: 4"),
    (Message("email me"), Message("e-mail me"), "split: email → e-mail: 4"),
    (Message("3.5"), Message("3 5"), "split: 3.5 → 3 5: 17"),
  )
  tab = open_game([said, heard])
  tab.click("Turn to Bo")
  expect tab.texts(css(".fate, .what, .cost")).join(": ") == row
}

test "a change shows a figure as it was typed, and names the half that it's about" {
  (said, heard, row) = each(
    (Message("2 cats"), Message("too cats"), "changed: 2 → too: 1"),
    (Message("15 cats"), Message("50 cats"), "changed: 15 → 50: 7"),
    (Message("“21” cats"), Message("22, cats"), "changed: 21 (one) → 22 (two): 13"),
    (Message("21 cats"), Message("one cats"), "vanished: 21 (twenty): 18"),
    (Message("26!"), Message("twentysix"), "joined: 26 → twentysix: 6"),
    (Message("26 teen"), Message("20 16"), "joined: 26 teen (six teen) → 16: 4"),
  )
  tab = open_game([said, heard])
  tab.click("Turn to Bo")
  expect tab.texts(css(".fate, .what, .cost")).join(": ") == row
}

test "a listener who repeats their neighbor shows no changes and gets no blame" {
  tab = open_game(["the cat", "a bat a bat", "a bat a bat"])
  tab.click("Turn to Cy")
  expect tab.texts(css(".changes li")) == ["Passed on word for word."]
  expect tab.texts(css(".open .blame")) == ["no blame"]
  expect tab.count(css("[data-into='2'] .thread")) == 4
  expect tab.count(css("[data-into='2'] [data-fate=kept]")) == 4
}

test "the show brings up the story, and it tells no more than has been played" {
  tab = open_game(["cat", "bat", "hat"])
  tab.click("Guests")
  tab.click("Play")
  expect tab.texts(css(".story .words")) == ["cat", "· · ·", "· · ·"]
  expect tab.texts(css(".blame")) == ["began it"]
}

test "each slider sets its own price" {
  tab = open_game(["oh we advance", "we a dance"])
  tab.click("Scoring")
  for (slider, price) in [
    ("Letter", "2"), ("Sound step", "3"), ("Gap", "5"), ("Stray letter", "7"),
  ] {
    tab.type(slider, price)
  }

  expect tab.texts(css(".prices b")) == ["2", "3", "5", "7"]
  tab.reload()
  tab.click("Turn to Bo")
  expect tab.texts(css(".sum"))
    == ["2 stray letters × 7", "1 letter × 2 + 2 sound steps × 3 + 1 gap × 5"]
  expect tab.texts(css(".open .blame")) == ["27 blame"]
}

test "a new price reweaves the threads" {
  tab = open_game(["cat", "dog"])
  tab.click("Scoring")
  tab.type("Stray letter", "1")
  expect tab.count(css(".threads [data-fate=vanished]")) == 1
  expect tab.count(css(".threads [data-fate=appeared]")) == 1
  tab.click("Reset the prices")
  expect tab.attribute(css(".threads .thread"), "data-fate") == "changed"
}
