import test_tabs { css, open_tab, wait }
import ./helpers { open_evening, rows_in, take_turn, three_rounds }

with test_tabs

test "the first screen has a finished game, with a thread for every word" {
  tab = open_tab("/")
  expect tab.texts(css(".place-card text"))
    == ["Ada", "Ben", "Cleo", "Dev", "Esme", "Finn", "Gus", "Hana"]
  expect tab.texts(css("[data-seat='5'] .bead")).join(" ")
    == "Ten green porpoises were going to France"
  expect tab.count(css("[data-into='1'] [data-fate=split]")) == 2
  expect tab.count(css("[data-into='1'] [data-fate=kept]")) == 8
}

test "clicking and typing at random breaks nothing" {
  set_time_limit(120s)
  tab = open_tab("/")
  tab.set_frame_rate(4)
  tab.click(each("Play", "Guests", "Scoring", "New game", "Unrolled"))
  tab.run_random_steps(60)
}

test "nor does it in an evening of several rounds" {
  set_time_limit(120s)
  tab = open_evening(three_rounds)
  tab.set_frame_rate(4)
  tab.click(each("Next round", "Evening", "Guests"))
  tab.run_random_steps(60)
}

test "README.md's short game runs as it's shown" {
  set_time_limit(120s)
  tab = open_tab("/")
  tab.set_frame_rate(4)
  tab.click("New game")
  take_turn(tab, :newcomer("Ann"), "the big cat sat")
  take_turn(tab, :newcomer("Bo"), "the big bat sat")
  take_turn(tab, :newcomer("Cy"), "the bat sat")
  tab.click("Reveal the threads")
  wait(10s)
  expect tab.texts(css(".coronation .title")) == ["Bo"]
  expect tab.texts(css(".sum")) == ["1 letter × 1 + 2 sound steps × 2"]
  expect rows_in(tab, "Standings") == [["Bo", "3 of 4", "5", "5"], ["Cy", "3 of 4", "9", "0"]]
}
