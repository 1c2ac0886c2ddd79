import test_tabs { BrowserTab, css, open_tab, wait }
import /site/src/helpers {
  copied_link, evening_of, largest_evening, open_evening, open_game, open_old, open_saved, press,
  rows_in, saved_game, saved_rounds, seated, take_turn, three_rounds,
}
import /site/src/rules/evening as rounds
import /site/src/rules/party { Party }
import /site/src/state/game { Game }

with test_tabs

// Each row is written as in "Bo* 2/1/10/10", which has the rounds listened to, the crowns, the
// blame and the invention. A star marks a leader.
fn tally_on(tab: BrowserTab) -> Text {
  var rows = List<Text>()
  for at, cells in rows_in(tab, "Evening") {
    star = "*".repeat(tab.count(css("tbody tr:nth-child({at + 1}) [aria-label=leader]")))
    rows.push("{cells[0]}{star} {cells[1..].join("/")}")
  }

  rows.join(", ")
}

const after_three = "Bo* 2/2/15/15, Cy 2/1/18/18, Ann 2/1/14/5, Di 2/0/3/3, Ed 1/0/0/0"

test "with crowns level, the leader is the more inventive" {
  tab = open_evening(three_rounds[..2])
  expect tally_on(tab) == "Cy* 2/1/18/18, Bo 1/1/10/10, Di 2/0/3/3, Ann 1/0/9/0"
  expect tab.screen()
    .contains("The leader has the most crowns, and among those the most invention.")
}

test "an evening that's played from New game onward is added up" {
  set_time_limit(120s)
  tab = open_game(["", ""])
  tab.set_reduced_motion(true)
  tab.click("New game")
  [first, second] = evening_of(three_rounds[..2]).parties() else panic("there are two rounds")
  for (name, words) in first.lines() { take_turn(tab, :newcomer(name), words) }
  press(tab, "Reveal the threads, Replace, Next round")
  for (name, words) in second.lines() { take_turn(tab, :called(name), words) }
  tab.click("Reveal the threads")
  wait(20s)
  expect tab.texts(css(".coronation :is(.title, .lead)")) == ["Cy", "Cy leads the evening"]
  expect tally_on(tab) == "Cy* 2/1/18/18, Bo 1/1/10/10, Di 2/0/3/3, Ann 1/0/9/0"
}

test "a shared crown is a whole one, and beginning or sitting out isn't listening" {
  tab = open_evening(three_rounds)
  expect tally_on(tab) == after_three
  expect tab.texts(css(".recaps .winners")) == ["Crowned: Bo", "Crowned: Cy", "Crowned: Ann & Bo"]
  expect tab.texts(css(".recaps dd")).chunks(2).map(pair => pair.join(" → ")) == [
    "my mother likes cream → my brother likes scream",
    "the cat went home → dog want home",
    "buy milk and jam → buy silk and ham",
  ]
}

test "the tally follows a price, a correction, a new name and a deleted round" {
  tab = open_evening(three_rounds)
  expect tally_on(tab) == after_three
  tab.click("Scoring")
  tab.type("Sound step", "1")
  expect tally_on(tab).starts_with("Bo* 2/2/9/9, Cy 2/1/11/11, ")
  press(tab, "Scoring, Reset the prices, Round 1, Guests")
  tab.type("What Bo heard", "my mother likes cream")
  expect tally_on(tab) == "Cy* 2/2/28/28, Ann 2/1/14/5, Bo 2/1/5/5, Di 2/0/3/3, Ed 1/0/0/0"
  tab.click("Guests")
  tab.type("Name of guest 3", "Cyrus")
  press(tab, "Round 2")
  expect seated(tab) == ["Bo", "Cyrus", "Di", "Ann"]
  press(tab, "Round 1, Delete round 1, Delete")
  expect tally_on(tab).starts_with("Cyrus* 1/1/13/13, ")
}

test "an evening that was saved or linked before numbers had names opens with the new figures" {
  before = `{"stet_version":2,"evening":{"rounds":[{"id":1,"party":{"guests":[`
    + `{"id":1,"name":"Ann","message":"I have 20 cats"},`
    + `{"id":2,"name":"Bo","message":"I have twenty cats"},`
    + `{"id":3,"name":"Cy","message":"I have plenty bats"}]}},{"id":2,"party":{"guests":[`
    + `{"id":2,"name":"Bo","message":"milk"},{"id":3,"name":"Cy","message":"milk"},`
    + `{"id":1,"name":"Ann","message":"silk"}]}}]},`
    + `"scoring":{"letter":1,"sound":2,"gap":4,"stray":3}}`
  tab = open_old(before, is_saved: each(true, false))
  expect tally_on(tab) == "Cy* 2/1/13/13, Ann 1/1/5/5, Bo 1/0/0/0"
}

test "an evening that was saved or linked when punctuation could win opens with the new figures" {
  before = `{"stet_version":2,"evening":{"rounds":[{"id":1,"party":{"guests":[`
    + `{"id":1,"name":"Ann","message":"the cat sat on the mat"},`
    + `{"id":2,"name":"Bo","message":"the bat sat on the hat"},`
    + `{"id":3,"name":"Cy","message":"???"}]}},{"id":2,"party":{"guests":[`
    + `{"id":2,"name":"Bo","message":"milk"},{"id":3,"name":"Cy","message":"???"}]}}]},`
    + `"scoring":{"letter":1,"sound":2,"gap":4,"stray":3}}`
  expect tally_on(open_old(before, is_saved: each(true, false)))
    == "Bo* 1/1/10/10, Ann 0/0/0/0, Cy 2/0/73/0"
}

test "two guests of one name have a row each" {
  tab = open_evening(three_rounds)
  press(tab, "Round 2, Guests, Remove Di")
  expect tally_on(tab) == "Bo* 2/2/15/15, Cy 2/1/18/18, Ann 2/1/17/8, Di 1/0/0/0, Ed 1/0/0/0"
  press(tab, "Guests, Add a guest")
  tab.type("Name of guest 6", "Di")
  tab.type("What Di heard", "dog want home")
  press(tab, "Round 1, Undo, Round 2")
  expect seated(tab) == ["Bo", "Cy", "Di", "Ann", "Di"]
  expect tally_on(tab)
    == "Bo* 2/2/15/15, Cy 2/1/18/18, Ann 2/1/14/5, Di 2/0/3/3, Di 1/0/0/0, Ed 1/0/0/0"
}

test "guests who are level share the lead, and with no crowns nobody leads" {
  tab = open_evening(["Ann: milk / Bo: silk", "Bo: jam / Ann: ham"])
  expect tally_on(tab) == "Ann* 1/1/5/5, Bo* 1/1/5/5"
  tab.click("Guests")
  tab.type("What Ann heard", "jam")
  press(tab, "Round 1")
  tab.type("What Bo heard", "milk")
  expect tally_on(tab) == "Ann 1/0/0/0, Bo 1/0/0/0"
  expect tab.texts(css(".recaps .winners")) == ["Nobody was crowned", "Nobody was crowned"]
}

test "someone who has only begun or sat out has a row, and a round may have no versions" {
  tab = open_evening(["Ann: cat / Bo:", "Cy:"])
  expect tally_on(tab) == "Ann 0/0/0/0, Bo 0/0/0/0, Cy 0/0/0/0"
  expect tab.texts(css(".recaps dd")) == ["cat", "cat"]
}

test "an unfinished round isn't counted" {
  tab = open_evening(three_rounds)
  tab.click("Next round")
  take_turn(tab, :called("Ann"), "purple elephant")
  take_turn(tab, :called("Bo"), "purple elegant")
  tab.click("Close")
  expect tally_on(tab) == after_three and not tab.screen().contains("purple")
}

test "an example leaves no Evening tab, unless it's declined" {
  tab = open_evening(three_rounds)
  press(tab, "Evening, Examples, The shopping list, Cancel")
  expect tally_on(tab) == after_three
  press(tab, "Examples, The shopping list, Replace")
  expect not tab.is_visible("Evening") and tab.count(css(".story > li")) == 6
}

test "the tally is hidden during a show" {
  tab = open_evening(three_rounds)
  press(tab, each("Play", "Play, Pause"))
  expect tally_on(tab) == "" and tab.count(css(".recaps")) == 0
  tab.click("End the show")
  expect tally_on(tab) == after_three
}

test "the leader stays marked when the tally is sorted another way" {
  tab = open_evening(three_rounds)
  press(tab, "Evening, Blame")
  expect tally_on(tab) == "Ed 1/0/0/0, Di 2/0/3/3, Ann 2/1/14/5, Bo* 2/2/15/15, Cy 2/1/18/18"
}

test "everyone has a row, even if no two rounds have a guest in common" {
  var evening = rounds.Evening(Party())
  for _ in 0..11 { expect evening.add_round(Party()) }
  for id in 1..=12 {
    for _ in 0..12 { _ = evening.add_guest(id, []) }
  }

  tab = open_saved(Game { evening })
  tab.click("Evening")
  expect tab.count(css("tbody tr")) == 144
}

test "the largest evening's link opens it whole, every round can be chosen, and the tab fits" {
  set_time_limit(240s)
  (width, largest) = (each(390, 1280), Game { evening: largest_evening(true) })
  host = open_saved(largest)
  link = copied_link(host)
  host.close()

  tab = open_tab(link, browser: "friend")
  tab.resize(width, 800)
  expect saved_game(tab) == largest and tab.is_visible("The evening is full")
  expect tally_on(tab).split_text(", ").list().all(row => row.ends_with("w* 11/11/55/55"))
  panel = tab.bounding_box(css(".panels"))
  for part in tab.bounding_boxes(css("th, tbody td, .recaps dd, .winners, [role=tab]")) {
    expect part.x + part.width <= panel.x + panel.width + 1.0
  }

  expect not tab.overflows_horizontally(css("html")) and tab.count(css("tbody tr")) == 12
  for at, round in largest.evening.rounds {
    press(tab, "Round {at + 1}")
    expect seated(tab)[0] == round.party.guests[0].title()
  }
}
