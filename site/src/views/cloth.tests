import test_tabs { BoundingBox, BrowserTab, css, wait }
import unicode
import /site/src/drawing/dye { gold }
import /site/src/drawing/loom { Layout }
import /site/src/helpers { beads_at, open_game, open_party, seated }
import /site/src/rules/characters { has_words }
import /site/src/rules/party { Message, Name, Party, longest_name, most_guests }
import /site/src/rules/words { words_of_message }

with test_tabs

test "the words at every seat are those that were typed" (
  first: Message,
  second: Message,
  third: Message,
) {
  set_time_limit(120s)
  tab = open_game([first, second, third])
  versions = [first, second, third].filter(message => has_words(message))
  for at, version in versions {
    expect beads_at(tab, at)
      == words_of_message(version).filter(word => not word.is_units()).map(word => word.bead_text())
    expect beads_at(tab, at).join("").replace(" ", "") == unicode.words(version).join("")
    expect tab.texts(css("#retelling-{at} .words")) == [unicode.words(version).join(" ")]
  }
}

fn lit(tab: BrowserTab) -> Text { tab.texts(css(".bead:not(.dimmed) text")).join(" ") }

test "pointing at a word lights up where it came from and what it became" {
  tab = open_game(["we advance", "we a dance", "we a chance"])
  tab.hover(css(".bead", text: "advance"))
  expect lit(tab) == "advance a dance a chance"
  tab.hover(css(".bead", text: "dance"))
  expect lit(tab) == "advance dance chance"
  expect tab.count(css(".threads .thread:not(.dimmed)")) == 2
  expect tab.texts(css(".story .dyed:not(.dimmed)")) == ["advance", "dance", "chance"]
  tab.hover(css("h1"))
  expect tab.count(css(".dimmed")) == 0
}

test "a figure of two words is on one bead, which follows both and is only gold if both are" {
  tab = open_game(["twenty-one cats", "(21) cats", "22 cats", "twenty two cats", "20 cats"])
  expect beads_at(tab, 1) == ["(21)", "cats"]
    and tab.texts(css("#retelling-1 .words")) == ["(21) cats"]
  expect tab.texts(css(".bead[style*='{gold}']")).filter(it => it != "cats")
    == ["twenty-", "one", "(21)", "twenty", "20"]
  tab.hover(css(".bead", text: "22"))
  expect lit(tab) == "twenty- one (21) 22 twenty two 20"
  tab.hover(css(".bead", text: "one"))
  expect lit(tab) == "one (21) 22 two"
}

test "nor is a figure gold if only its tens were misheard" {
  expect open_game(["21", "31"]).texts(css(".bead[style*='{gold}']")) == ["21"]
}

test "a click holds a word, until it's let go or the words change" {
  tab = open_game(["the cat", "the bat"])
  tab.click(css(".bead", text: "cat"))
  tab.click("Guests")
  expect lit(tab) == "cat bat"
  if each(true, false) { tab.press("escape") } else { tab.click("Remove Ann") }
  expect tab.count(css(".dimmed")) == 0
}

test "Enter and Space hold a word or let it go, and turn the table to a place card" {
  tab = open_game(["we advance", "we a dance", "we a chance"])
  tab.press_in(css(".bead", text: "advance"), "enter")
  expect lit(tab) == "advance a dance a chance"
  tab.press("space")
  expect tab.count(css(".dimmed")) == 0
  for (name, key) in [("Cy", "enter"), ("Bo", "space")] {
    tab.press_in("Turn to {name}", key)
    wait(1s)
    expect tab.texts(css(".speaker")) == ["{name} heard"]
  }
}

test "on the table, a thread is drawn between the two words that it ties" {
  tab = open_game(["the old grey cat", "the bat", "the bat", "the bat"])
  thread = tab.bounding_box(css(".threads [data-fate=changed] .under"))
  said = tab.bounding_box(css("[data-seat='0'] .bead", text: "cat"))
  heard = tab.bounding_box(css("[data-seat='1'] .bead", text: "bat"))

  // It runs a quarter turn, from the top of the table to its right.
  expect thread.x.is_near(said.x + said.width / 2.0, 3.0)
  expect thread.y.is_near(said.y + said.height / 2.0, 3.0)
  expect (thread.x + thread.width).is_near(heard.x + heard.width / 2.0, 3.0)
  expect (thread.y + thread.height).is_near(heard.y + heard.height / 2.0, 3.0)
}

test "in a real browser, the threads at later seats reach their words too" {
  // The last word changes lanes at each seat, so its threads end at the corners of their boxes.
  tab = open_game([
    "we saw the old grey tabby cat",
    "the old grey tabby bat",
    "grey tabby hat",
    "mat",
  ])
  tab.click(each("Table", "Unrolled"))
  words = ["cat", "bat", "hat", "mat"].map(word => tab.bounding_box(css(".bead", text: word)))
  (xs, ys) = (words.map(it => it.x + it.width / 2.0), words.map(it => it.y + it.height / 2.0))
  for at in 1..4 {
    thread = tab.bounding_box(css("[data-into='{at}'] [data-fate=changed] .under"))
    expect thread.x.is_near(min(xs[at - 1], xs[at]), 3.0)
    expect thread.y.is_near(min(ys[at - 1], ys[at]), 3.0)
    expect (thread.x + thread.width).is_near(max(xs[at - 1], xs[at]), 3.0)
    expect (thread.y + thread.height).is_near(max(ys[at - 1], ys[at]), 3.0)
  }
}

test "both threads of a figure end under its bead, which is clear of its neighbors" {
  tab = open_game(["buy twenty one eggs", "buy 21 eggs"])
  tab.click("Unrolled")
  [buy, figure, eggs] = tab.bounding_boxes(css("[data-seat='1'] .bead")) else panic("three beads")
  expect buy.y + buy.height < figure.y and figure.y + figure.height < eggs.y
  threads = tab.bounding_boxes(css(".threads .under"))
  expect threads.size == 4
  for thread in threads[1..3] {
    expect figure.y < thread.y and thread.y + thread.height < figure.y + figure.height
    expect (thread.x + thread.width).is_near(figure.x + figure.width / 2.0, 3.0)
  }
}

test "unrolled, the seats run across and each one's words run down" {
  tab = open_game(["we advance", "we a dance"])
  tab.click("Unrolled")
  expect beads_at(tab, 1) == ["we", "a", "dance"]
  [we, advance, we_again, a, dance] = tab.bounding_boxes(css(".bead")) else panic("five words")
  expect we.y < advance.y and we_again.y < a.y < dance.y
  expect advance.x + advance.width < dance.x
}

test "on a phone, the page fits and the strip scrolls to the chosen seat" {
  tab = open_game(["one", "won", "wan", "wand", "want", "wart"])
  tab.resize(360, 740)
  expect not tab.overflows_horizontally(css("html"))
  tab.click("Turn to Flo")
  tab.click("Unrolled")
  wait(1s)
  card = tab.bounding_box("Turn to Flo")
  expect card.x > 0.0 and card.x + card.width < 360.0
  expect not tab.overflows_horizontally(css("html"))
}

test "the table, its buttons and its key never overlap or leave the window" {
  tab = open_game(["one", "won"])
  (width, height) = each((1000, 620), (1024, 700), (1920, 1080), (800, 1100))
  tab.resize(width, height)
  table = tab.bounding_box(css(".round"))
  expect table.y >= 0.0 and not table.overlaps(tab.bounding_box(css(".legend")))
  expect not tab.overflows_horizontally(css("html"))
}

fn open_cards(names: [Name], layout: Layout) -> BrowserTab {
  tab = open_party(Party.seating(names.map(name => (name, Message("cat")))) else panic("too many"))
  tab.set_reduced_motion(true)
  tab.click(layout.label)
  expect seated(tab) == names.map(name => Text(name))
  tab
}

fn is_within(inner: BoundingBox, outer: BoundingBox) -> Bool {
  outer.x < inner.x
    and inner.x + inner.width < outer.x + outer.width
    and outer.y < inner.y
    and inner.y + inner.height < outer.y + outer.height
}

// Every card is whole and clear of the others, and has all of its name on it.
fn check_cards(tab: BrowserTab, layout: Layout) {
  for at in 0..seated(tab).size {
    // Only an upright card fills its box.
    if layout == :round { tab.click(css("[data-seat='{at}'] .place-card")) }
    cards = tab.bounding_boxes(css(".place-card rect"))
    (card, picture) = (cards[at], tab.bounding_box(css("svg[role=group]")))
    expect cards.count(other => other.overlaps(card)) == 1 and is_within(card, picture)
    expect is_within(tab.bounding_box(css("[data-seat='{at}'] .place-card text")), card)

    // Its corners stay in the picture as the table turns.
    if layout == :round {
      radius = picture.width / 2.0
      expect (picture.x + radius - card.x).hypot(picture.y + radius - card.y) < radius
    }
  }
}

test "a long name's card doesn't cover its neighbor's, and a short one's keeps its size" {
  layout = each(Layout.all)
  tab = open_cards(["Ada", "Bartholomew-John", "Maximiliana"], layout)
  width = tab.attribute(css("[data-seat='0'] .place-card rect"), "width")?.to_float()
  expect width.map(it => it.round_to(2)) == 74.72
  expect tab.attribute(css("[data-seat='0'] .place-card text"), "font-size")?.to_float() == 22.0
  check_cards(tab, layout)
}

test "twelve of the widest names all have whole cards" {
  layout = each(Layout.all)
  check_cards(open_cards(List.filled(12, Name("W".repeat(16))), layout), layout)
}

test "at a table of any size, the longest names of any script have whole cards" {
  set_time_limit(120s)
  (guests, layout) = (each(1..=most_guests), each(Layout.all))

  // Narrow and wide letters, and those that are far wider than a guess would make them.
  letters = "WmMir@%—ÆШ猫🐙ش⸻ǄO".char_list()
  names = List.filled_by(guests, at => {
    Name("{letters[(guests + at) % letters.size]}".repeat(longest_name))
  })

  check_cards(open_cards(names, layout), layout)
}

test "a card still fits its name when that changes" {
  layout = each(Layout.all)
  tab = open_cards(["Zoë", "Bo"], layout)
  tab.click("Guests")
  for name in ["ШШШШШ", "ЖЖЖЖЖЖЖЖЖЖЖЖЖЖЖЖ", "Bo"] {
    tab.type("Name of guest 1", name)
    check_cards(tab, layout)
  }

  widths = [0, 1].map(at => tab.attribute(css("[data-seat='{at}'] .place-card rect"), "width"))
  expect widths[0] == widths[1]
}

test "no button lies over the rim, where the cards stand, on a screen of any size" {
  tab = open_game(["one", "won"])
  for (width, height) in [
    (390, 800), (320, 600), (575, 800), (576, 800), (1000, 620), (1280, 800),
  ] {
    tab.resize(width, height)
    table = tab.bounding_box(css("svg[role=group]"))
    radius = table.width / 2.0
    (x, y) = (table.x + radius, table.y + radius)
    for name in ["Zoom in", "Zoom out", "Show all", "Table", "Unrolled"] {
      button = tab.bounding_box(name)
      nearest_x = x.clamp(button.x, button.x + button.width)
      nearest_y = y.clamp(button.y, button.y + button.height)
      expect (nearest_x - x).hypot(nearest_y - y) > radius
    }
  }
}

test "zooming in goes to the words at the chosen seat" {
  tab = open_game(["one", "won"])
  tab.click("Zoom in")
  wait(1s)
  expect tab.bounding_box(css(".bead", text: "one")).overlaps(tab.bounding_box(css(".round")))
}
