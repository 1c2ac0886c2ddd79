import test_tabs { css }
import /site/src/helpers { open_game }

with test_tabs

test "the standings rank listeners by invention, and not by blame" {
  tab = open_game(["the enormous cat sat", "the cat sat", "the bat sat", "the cat sat up"])
  tab.click("Standings")
  rows = tab.texts(css("tbody td")).chunks(4).map(cells => cells.join(", "))
  expect rows == ["Di, 2 of 3, 11, 11", "Cy, 2 of 3, 5, 5", "Bo, 3 of 4, 24, 0"]
  expect tab.texts(css(".crowned")) == ["Di"]

  // The cat came back, but it didn't survive.
  expect tab.is_visible("2 of 4 words made it all the way round.")
}

test "one guest has no standings" {
  tab = open_game(["hello"])
  tab.click("Standings")
  expect tab.is_visible("Nobody has listened yet.") and tab.count(css(".survivors")) == 0
}
