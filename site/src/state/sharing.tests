import test_tabs { css, open_tab, wait }
import /site/src/helpers {
  beads_at, copied_link, open_game, open_old, press, rows_in, saved_game, seated, take_turn,
}
import /site/src/rules/party { Party }
import /site/src/rules/scoring { Scoring }

with test_tabs

fn link_to_a_game() -> Text {
  tab = open_game(["naïve cat?", "naïve 🦇?"])
  tab.click("Scoring")
  tab.type("Gap", "7")
  copied_link(tab)
}

test "a link carries the guests and the prices to another browser" {
  friend = open_tab(link_to_a_game(), browser: "friend")
  wait(100ms)
  expect seated(friend) == ["Ann", "Bo"] and beads_at(friend, 1) == ["naïve", "🦇?"]
  friend.click("Scoring")
  expect friend.value("Gap") == "7" and friend.address() == "/"
}

test "a link asks before it replaces a game that was typed" {
  link = link_to_a_game()
  tab = open_game(["mine", "mime"])
  tab.visit(link)
  (answer, words) = each(("Cancel", "mine"), ("Replace", "naïve cat?"))
  tab.click(answer)
  expect beads_at(tab, 0).join(" ") == words
}

test "a link that was cut short changes nothing" {
  friend = open_tab(link_to_a_game().first_bytes(60), browser: "friend")
  expect friend.is_visible("That link is damaged, so its game couldn't be opened.")
  expect seated(friend)[0] == "Ada"
}

// Anyone can write a link by hand, so these hold what the page itself would never put in one.
fn link_with(guests: [Text], scoring: Str = `{}`) -> Text {
  text = `{"party":{"guests":[` + guests.join(",") + `]},"scoring":` + scoring + `}`
  "/#{codec.base64_url(text)}"
}

fn guest_with(id: Int, name: Str = "Al", message: Str = "cat") -> Text {
  "\{\"id\":{id},\"name\":\"{name}\",\"message\":\"{message}\"}"
}

test "guests can be added and put back, whatever ids a link gave the others" {
  id = each(Int.max_value(), Int.max_value() - 1, 9_007_199_254_740_991, Int.min_value())
  tab = open_tab(link_with([guest_with(1, name: "Ann"), guest_with(id, name: "Bo")]))
  wait(100ms)
  tab.click("Guests")
  for name in ["Cy", "Di"] {
    tab.click("Add a guest")
    tab.type(css(".guests li:last-child input"), name)
    tab.type("What {name} heard", "{name}'s bat")
  }

  tab.click("Remove Ann")
  tab.click("Undo")
  tab.reload()
  expect seated(tab) == ["Ann", "Bo", "Cy", "Di"]
  expect tab.texts(css(".bead text")) == ["cat", "cat", "Cy's", "bat", "Di's", "bat"]
}

test "a link whose game breaks a limit changes nothing" {
  tab = open_tab(
    each(
      link_with([guest_with(1), guest_with(2), guest_with(1)]),
      link_with(List.filled_by(13, id => guest_with(id))),
      link_with([guest_with(1, name: "n".repeat(17))]),
      link_with([guest_with(1, message: "m".repeat(141))]),
      link_with([guest_with(1)], scoring: `{"letter":0}`),
      link_with([guest_with(1)], scoring: `{"stray":10}`),
    )
  )
  expect tab.is_visible("That link is damaged, so its game couldn't be opened.")
  expect seated(tab)[0] == "Ada"
}

// Each round is given as its id and its guests.
fn link_with_rounds(rounds: [(Int, Text)]) -> Text {
  parts = rounds.map(((id, guests)) => "\{\"id\":{id},\"party\":\{\"guests\":[{guests}]}}")
  text = `{"stet_version":2,"evening":{"rounds":[` + parts.join(",") + `]}}`
  "/#{codec.base64_url(text)}"
}

test "a link whose evening breaks a limit changes nothing" {
  al = guest_with(1)
  tab = open_tab(
    each(
      link_with_rounds([]),
      link_with_rounds(List.filled_by(13, id => (id, al))),
      link_with_rounds([(1, al), (1, al)]),
      link_with_rounds([(1, al), (2, guest_with(1, name: "Bo"))]),
      link_with_rounds([(1, List.filled_by(13, id => guest_with(id)).join(",")), (2, al)]),
      link_with_rounds([(1, guest_with(1, message: "m".repeat(141))), (2, al)]),
    )
  )
  expect tab.is_visible("That link is damaged, so its game couldn't be opened.")
  expect seated(tab)[0] == "Ada"
}

test "a link with 12 rounds opens, and the evening is full until one is deleted" {
  tab = open_tab(link_with_rounds(List.filled_by(12, id => (id, guest_with(1)))))
  wait(100ms)
  expect tab.is_visible("The evening is full")
  press(tab, "Delete round 12, Delete")
  expect tab.value("Round on show") == "11" and not tab.screen().contains("full")
}

test "a link whose game is at every limit opens" {
  guests = List.filled_by(12, id => guest_with(id, name: "n".repeat(16), message: "é".repeat(140)))
  tab = open_tab(link_with(guests, scoring: `{"letter":1,"stray":9}`))
  wait(100ms)
  expect seated(tab) == List.filled(12, "n".repeat(16)) and beads_at(tab, 11) == ["é".repeat(140)]
}

test "a game that was saved or linked before there were evenings opens with its figures" {
  before = `{"party":{"guests":[{"id":4,"name":"Ann","message":"my mother likes cream"},`
    + `{"id":2,"name":"","message":"my brother likes"}]},`
    + `"scoring":{"letter":1,"sound":1,"gap":4,"stray":2}}`
  tab = open_old(before, is_saved: each(true, false))
  expect seated(tab) == ["Ann", "Guest 2"]
  expect rows_in(tab, "Standings") == [["Guest 2", "2 of 4", "16", "6"]]
}

test "any game comes back from its link as it was" (shared: Game) {
  expect game_in(codec.base64_url(json.encode(shared))) == shared
}

test "a link to a game with little or nothing in it can interrupt the show, and every tab copes" {
  (messages, words) = each(
    (List<Text>(), List<Text>()),
    ([" ", ""], []),
    (["alone"], ["alone"]),
    (["'", "-"], ["'", "-"]),
  )
  tab = open_tab("/")
  tab.set_frame_rate(4)
  tab.click("Play")
  wait(each(6s, 30s))
  tab.visit(link_with(List.filled_by(messages.size, id => guest_with(id, message: messages[id]))))
  wait(2s)
  press(tab, "Guests, Standings, Scoring, Story")
  expect tab.texts(css(".bead text")) == words and tab.texts(css(".story .words")) == words
}

test "an example replaces another at once, and asks once it has been edited" {
  tab = open_tab("/")
  tab.click("Play")
  tab.click("Examples")
  tab.click("Wreck a nice beach")
  expect seated(tab)[0] == "Ines" and tab.is_visible("Play")
  tab.click("Guests")
  tab.type("What Jon heard", "something else")
  tab.click("Examples")
  tab.click("The shopping list")
  tab.click("Cancel")
  expect beads_at(tab, 1) == ["something", "else"]
}

test "the prices outlast an example and a new game" {
  tab = open_tab("/")
  tab.click("Scoring")
  tab.type("Gap", "7")
  press(tab, "Examples, The shopping list")
  expect seated(tab)[0] == "Nia" and tab.texts(css(".prices b")) == ["1", "2", "7", "3"]
  tab.click("New game")
  take_turn(tab, :newcomer("Ann"), "we advance")
  take_turn(tab, :newcomer("Bo"), "we a dance")
  tab.click("Reveal the threads")
  expect rows_in(tab, "Standings") == [["Bo", "1 of 2", "12", "12"]]
}

type Work = nothing | words | names_alone | prices | words_in_another_tab
type Arrival = example | link | new_game

test "whatever would erase someone's work asks first, and nothing else does" {
  (work, arrival) = (each(Work.all), each(Arrival.all))
  tab = open_tab("/")
  own = Party.seating([("Ann", if work == :names_alone { "" } else { "cat" })]) else panic("full")
  saved = json.encode(match work {
    :nothing => Game(Sample.beach.party())
    :prices => Game(Sample.beach.party(), scoring: Scoring { gap: 7 })
    else => Game(own)
  })

  tab.store(:local, "game", saved, is_heard: work != :words_in_another_tab)
  match arrival {
    :example => press(tab, "Examples, The shopping list")
    :link => tab.visit(link_with([guest_with(1)]))
    :new_game => {
      tab.store(:local, "round", json.encode(Sample.shopping.party()))
      press(tab, "Finish your game, Reveal the threads")
    }
  }

  wait(100ms)

  // Only a link brings prices of its own.
  if work == :nothing or (work == :prices and arrival != :link) {
    expect seated(tab)[0] == if arrival == :link { "Al" } else { "Nia" }
  } else {
    tab.click("Cancel")
    expect tab.stored(:local, "game") == saved
  }
}

test "two tabs show the same game, even in the middle of a show" {
  first = open_game(["cat", "bat", "hat"])
  first.click("Play")
  second = open_tab("/")
  second.click("Guests")
  second.click("Remove Ann")
  expect seated(first) == ["Bo", "Cy"] and first.texts(css(".sentence")) == ["bat"]
}

test "edits from two tabs are all kept, even if one hasn't yet heard of the other's" {
  tab = open_game(["cat", "bat", "hat"])
  tab.click("Guests")
  var elsewhere = saved_game(tab)
  elsewhere.evening.remove(1, 1)
  elsewhere.evening.retell(1, 3, "mat")
  tab.store(:local, "game", json.encode(elsewhere), is_heard: false)
  tab.type("What Bo heard", "rat")
  expect seated(tab) == ["Bo", "Cy"] and tab.texts(css(".bead text")) == ["rat", "mat"]
}

test "each slider changes its own price, and nothing that another tab has set" {
  prices = Scoring { letter: 6, sound: 7, gap: 8, stray: 9 }
  (slider, scoring) = each(
    ("Letter", Scoring { ..prices, letter: 5 }),
    ("Sound step", Scoring { ..prices, sound: 5 }),
    ("Gap", Scoring { ..prices, gap: 5 }),
    ("Stray letter", Scoring { ..prices, stray: 5 }),
  )
  tab = open_game(["cat", "bat"])
  tab.click("Scoring")
  party = Sample.beach.party()
  tab.store(:local, "game", json.encode(Game(party, scoring: prices)), is_heard: false)
  tab.type(slider, "5")
  expect saved_game(tab) == Game(party, scoring: scoring)
}
