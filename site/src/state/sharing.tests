import test_tabs { css, open_tab, wait }
import /site/src/helpers { beads_at, open_game, seated }

with test_tabs

fn link_to_a_game() -> Text {
  tab = open_game(["naïve cat?", "naïve 🦇?"])
  tab.click("Scoring")
  tab.type("Gap", "7")
  tab.click("Copy link")
  link = tab.copied() else panic("nothing was copied")
  "/#{link.cut('#').1 else panic("the link has no game")}"
}

test "a link carries the guests and the prices to another browser" {
  friend = open_tab(link_to_a_game(), browser: "friend")
  wait(100ms)
  expect seated(friend) == ["Ann", "Bo"] and beads_at(friend, 1) == ["naïve", "🦇?"]
  friend.click("Scoring")
  expect friend.value("Gap") == "7" and friend.address() == "/"
}

test "a link asks before it replaces a game that was typed" {
  link = link_to_a_game()
  tab = open_game(["mine", "mime"])
  tab.visit(link)
  (answer, words) = each(("Cancel", "mine"), ("Replace", "naïve cat?"))
  tab.click(answer)
  expect beads_at(tab, 0).join(" ") == words
}

test "a link that was cut short changes nothing" {
  friend = open_tab(link_to_a_game().first_bytes(60), browser: "friend")
  expect friend.is_visible("That link is damaged, so its game couldn't be opened.")
  expect seated(friend)[0] == "Ada"
}

test "an example replaces another at once, and asks once it has been edited" {
  tab = open_tab("/")
  tab.click("Play")
  tab.click("Examples")
  tab.click("Wreck a nice beach")
  expect seated(tab)[0] == "Ines" and tab.is_visible("Play")
  tab.click("Guests")
  tab.type("What Jon heard", "something else")
  tab.click("Examples")
  tab.click("The shopping list")
  tab.click("Cancel")
  expect beads_at(tab, 1) == ["something", "else"]
}

test "two tabs show the same game, even in the middle of a show" {
  first = open_game(["cat", "bat", "hat"])
  first.click("Play")
  second = open_tab("/")
  second.click("Guests")
  second.click("Remove Ann")
  expect seated(first) == ["Bo", "Cy"] and first.texts(css(".sentence")) == ["bat"]
}
