import test_tabs { BrowserTab, css, wait }
import /site/src/drawing/dye { gold }
import /site/src/helpers { beads_at, open_game, rows_in }
import /site/src/rules/party { Message }

with test_tabs

fn open_standings(tab: BrowserTab) -> List<Text> {
  rows_in(tab, "Standings").map(cells => cells.join(", "))
}

test "the standings rank listeners by invention, and not by blame" {
  tab = open_game(["the enormous cat sat", "the cat sat", "the bat sat", "the cat sat up"])
  expect open_standings(tab) == ["Di, 2 of 3, 11, 11", "Cy, 2 of 3, 5, 5", "Bo, 3 of 4, 24, 0"]
  expect tab.texts(css(".crowned")) == ["Di"]

  // The cat came back, but it didn't survive.
  expect tab.is_visible("2 of 4 words made it all the way round.")
}

test "one guest has no standings" {
  tab = open_game(["hello"])
  tab.click("Standings")
  expect tab.is_visible("Nobody has listened yet.") and tab.count(css(".survivors")) == 0
}

test "a listener who leaves out the hyphens isn't blamed or crowned" {
  tab = open_game([
    "my mother-in-law likes ice-cream",
    "my mother in law likes ice cream",
    "my brother in law likes ice cream",
  ])
  expect tab.texts(css(".story .words"))[0] == "my mother-in-law likes ice-cream"
  expect open_standings(tab) == ["Cy, 6 of 7, 10, 10", "Bo, 7 of 7, 0, 0"]
  expect tab.texts(css(".crowned")) == ["Cy"]
  expect beads_at(tab, 0) == ["my", "mother-", "in-", "law", "likes", "ice-", "cream"]
}

test "a listener who leaves out the spaces after commas isn't blamed or crowned" {
  tab = open_game([
    "buy eggs, milk, bread, jam",
    "buy eggs,milk,bread,jam",
    "buy eggs, silk, bread, ham",
  ])
  expect open_standings(tab) == ["Cy, 3 of 5, 10, 10", "Bo, 5 of 5, 0, 0"]
  expect tab.texts(css(".crowned")) == ["Cy"]
}

test "losing part of a hyphenated word is no invention" {
  tab = open_game(["a merry-go-round", "a merry round"])
  expect open_standings(tab) == ["Bo, 3 of 4, 6, 0"] and tab.count(css(".crowned")) == 0
}

test "a listener who spells out a number isn't blamed or crowned" {
  tab = open_game(["I have 20 cats", "I have twenty cats", "I have plenty bats"])
  tab.click("Turn to Bo")
  expect tab.texts(css(".changes li")) == ["Passed on word for word."]
  expect tab.count(css("[data-into='1'] [data-fate=kept]")) == 4
  expect tab.count(css("[data-seat='1'] .bead[style*='{gold}']")) == 4
  expect beads_at(tab, 0) == ["I", "have", "20", "cats"]
  expect open_standings(tab) == ["Cy, 2 of 4, 13, 13", "Bo, 4 of 4, 0, 0"]
  expect tab.texts(css(".crowned")) == ["Cy"]
}

test "figures and names can take turns in a perfect whisper" {
  tab = open_game(["Zero, two and twelve!", "0 2 & 12", "zero (2) AND Twelve"])
  expect open_standings(tab) == ["Bo, 4 of 4, 0, 0", "Cy, 4 of 4, 0, 0"]
  expect tab.is_visible("4 of 4 words made it all the way round.")
  tab.set_reduced_motion(true)
  tab.click("Play")
  wait(20s)
  expect tab.is_visible("A perfect whisper")
}

test "a figure of two words counts as both in the standings" {
  tab = open_game(["21 cats", "twenty-one cats", "20 cats"])
  expect open_standings(tab) == ["Bo, 3 of 3, 0, 0", "Cy, 2 of 3, 9, 0"]
  expect tab.is_visible("2 of 3 words made it all the way round.")
}

test "a listener who types only punctuation keeps their seat and blame, and isn't crowned" {
  marks = Message(each("???", "?", "-"))
  tab = open_game(["the cat sat on the mat", "the bat sat on the hat", marks])
  expect open_standings(tab) == ["Bo, 4 of 6, 10, 10", "Cy, 0 of 6, 53, 0"]
  expect tab.texts(css(".crowned")) == ["Bo"] and beads_at(tab, 2) == [Text(marks)]
}

test "after a message of punctuation, more of it wins nothing, and real words still do" {
  (last, rows, title) = each(
    (Message("..."), "Bo, 0 of 1, 20, 0; Cy, 0 of 1, 7, 0", "No crown tonight"),
    (Message("silk"), "Cy, 0 of 1, 20, 20; Bo, 0 of 1, 20, 0", "Cy"),
  )
  tab = open_game(["milk", "???", last])
  expect open_standings(tab).join("; ") == rows
  tab.set_reduced_motion(true)
  tab.click("Play")
  wait(20s)
  expect tab.texts(css(".coronation .title")) == [title]
}

test "a word among the marks, an emoji or a mark that's read aloud is still invention" {
  (heard, figures) = each(("silk???", "5, 5"), ("🐙", "15, 3"), ("%", "15, 3"), ("&", "18, 18"))
  expect open_standings(open_game(["milk", Message(heard)])) == ["Bo, 0 of 1, {figures}"]
}
