import json
import test_tabs { BrowserTab, css, open_tab, wait }
import /site/src/helpers {
  beads_at, copied_link, evening_of, move_down, open_evening, open_game, press, saved_game,
  saved_rounds, seated, three_rounds, undo,
}
import /site/src/state/game { Game }

with test_tabs

fn round_on_show(tab: BrowserTab) -> Text { tab.value("Round on show") }

test "an evening opens at its latest round, and every panel follows the one that's chosen" {
  tab = open_evening(three_rounds)
  expect round_on_show(tab) == "3" and seated(tab) == ["Di", "Ann", "Bo", "Ed"]
  press(tab, "Round 2")
  expect round_on_show(tab) == "2" and beads_at(tab, 3) == ["dog", "want", "home"]
  expect tab.texts(css(".story .name")) == ["Bo", "Cy", "Di", "Ann"]
  tab.click("Guests")
  expect tab.value("What Bo whispered") == "the cat went home"
  press(tab, "Round 1")
  expect tab.value("What Bo heard") == "my brother likes cream"
  tab.click("Standings")
  expect tab.texts(css(".crowned")) == ["Bo"]
  tab.reload()
  expect round_on_show(tab) == "3"
}

test "whoever began after another sat out is said to have whispered" {
  tab = open_evening(three_rounds)
  tab.click("Guests")
  expect tab.value("What Di whispered") == "buy milk and jam" and tab.is_visible("What Ann heard")
}

test "an evening of one round has none to choose or delete" {
  expect open_game(["cat", "bat"]).count(css(".rounds select, [aria-label^=Delete]")) == 0
}

test "choosing a round ends the show" {
  tab = open_evening(three_rounds)
  press(tab, each("Play, Round 1", "Play, Pause, Round 2"))
  expect tab.is_visible("Play") and not tab.screen().contains("· · ·")
}

test "an edit is to one round alone, and a new name holds in all" {
  tab = open_evening(["Ann: cat / Bo: bat / Cy: hat", "Bo: dog / Cy: fog / Ann: log"])
  press(tab, "Round 1, Guests, Remove Cy, Add a guest")
  tab.type("What Bo heard", "rat")
  tab.type("Name of guest 1", "Anna")
  move_down(tab, 0)
  expect saved_rounds(tab) == ["Bo: rat / Anna: cat / Guest 4:", "Bo: dog / Cy: fog / Anna: log"]
}

test "Undo returns each guest to their seat in the round that they left, whichever is on show" {
  tab = open_evening(three_rounds)
  press(tab, "Guests, Remove Di, Round 1, Remove Bo, Remove Cy, Round 3, Remove Ann, Round 2")
  for name in each(["Di", "Bo", "Cy", "Ann"], ["Ann", "Cy", "Bo", "Di"]) { undo(tab, name) }
  expect saved_game(tab).evening == evening_of(three_rounds) and round_on_show(tab) == "2"
}

test "a guest who has left every round comes back as one person, under their newest name" {
  tab = open_evening(["Ann: cat / Bo: bat", "Bo: dog / Ann: fog"])
  press(tab, "Guests, Remove Bo, Round 1")
  tab.type("Name of guest 2", "Rob")
  press(tab, "Remove Rob, Add a guest")
  for name in ["Bo", "Rob"] { undo(tab, name) }
  expect saved_rounds(tab) == ["Ann: cat / Rob: bat / Guest 3:", "Rob: dog / Ann: fog"]
  expect saved_game(tab).evening.guest_ids() == [1, 2, 3, 2, 1]
}

test "a round is deleted after a question, and the others stay as they were" {
  tab = open_evening(three_rounds)
  press(tab, "Round 2, Delete round 2, Cancel")
  expect saved_rounds(tab) == three_rounds and round_on_show(tab) == "2"
  press(tab, "Delete round 2, Delete")
  expect saved_rounds(tab) == [three_rounds[0], three_rounds[2]] and round_on_show(tab) == "2"
  press(tab, "Delete round 2, Delete")
  expect saved_rounds(tab) == [three_rounds[0]]
    and tab.count(css(".rounds select, [aria-label^=Delete]")) == 0
}

test "deleting a round ends its own Undos, and no others" {
  tab = open_evening(three_rounds)
  press(tab, "Guests, Remove Ed, Round 1, Remove Bo, Delete round 1, Delete")
  expect tab.is_visible("Ed left the table.") and not tab.is_visible("Bo left the table.")
  tab.click("Undo")
  expect saved_rounds(tab) == three_rounds[1..]
}

test "an edit lands in the round on show, even if another tab has deleted an earlier one" {
  tab = open_evening(["Ann: a / Bo: b", "Ann: c / Bo: d", "Ann: e / Bo: f"])
  press(tab, "Round 2, Guests")
  var elsewhere = saved_game(tab)
  elsewhere.evening.delete_round(1)
  tab.store(:local, "game", json.encode(elsewhere), is_heard: each(true, false))
  tab.type("What Bo heard", "x")
  expect saved_rounds(tab) == ["Ann: c / Bo: x", "Ann: e / Bo: f"]
}

test "neither Delete nor Undo touches an evening that another tab has put in its place" {
  (before, after) = each(("Delete round 3", "Delete"), ("Guests, Remove Ed", "Undo"))
  tab = open_evening(three_rounds)
  press(tab, before)
  other = Game { evening: evening_of(["Ann: a", "Ann: b", "Ann: c"]) }
  tab.store(:local, "game", json.encode(other), is_heard: false)
  tab.click(after)
  expect saved_game(tab) == other
}

test "a link holds every round, and opens at the latest" {
  tab = open_evening(three_rounds)
  press(tab, "Round 1")
  link = copied_link(tab)
  friend = open_evening(["Ann: a", "Ann: b"])
  press(friend, "Round 1")
  friend.visit(link)
  friend.click("Replace")
  expect saved_rounds(friend) == three_rounds and round_on_show(friend) == "3"
}

test "an example says how many rounds would go, even if the one on show is nobody's work" {
  tab = open_evening(["Ann: cat / Bo: bat", "Ann:", "Ann:"])
  press(tab, "Guests, Remove Ann, Examples, The shopping list")
  expect tab.has_text(css("dialog"), "3 rounds would go.")
  tab.click("Cancel")
  expect saved_rounds(tab) == ["Ann: cat / Bo: bat", "Ann:", ""]
  press(tab, "Examples, The shopping list, Replace")
  expect saved_rounds(tab).size == 1 and seated(tab)[0] == "Nia"
}
