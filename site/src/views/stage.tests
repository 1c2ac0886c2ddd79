import json
import test_tabs { BrowserTab, css, open_tab, wait }
import /site/src/helpers { beads_at, open_game, press, saved_party, seated }
import /site/src/rules/party { Message }

with test_tabs

// How many times as wide as its frame the table is drawn.
fn magnification(tab: BrowserTab) -> F64 {
  picture = tab.bounding_box(css("svg[role=group]"))
  (picture.width / tab.bounding_box(css(".round")).width).round_to(2)
}

fn wait_for_the_crown(tab: BrowserTab) {
  tab.set_frame_rate(2)
  wait(1m)
  expect tab.is_visible("Replay")
}

fn open_words(count: Int) -> BrowserTab { open_game(["cat ".repeat(count), "bat"]) }

test "the first example's show is zoomed in on a phone, and not on a laptop" {
  (width, during_the_show) = each((390, 2.0), (1280, 1.0))
  tab = open_tab("/")
  tab.resize(width, 800)
  expect magnification(tab) == 1.0
  tab.click("Play")
  expect magnification(tab) == during_the_show
  wait_for_the_crown(tab)
  expect magnification(tab) == 1.0
}

test "a show of 21 words is zoomed in on a laptop, until someone zooms out" {
  tab = open_words(21)
  tab.click("Play")
  expect magnification(tab) == 2.0
  for button in ["Zoom out", "Pause", "Next seat", "Resume"] {
    tab.click(button)
    expect magnification(tab) == 1.0
  }
}

// The font size of the largest bead, in the screen's pixels.
fn largest_font_on_screen(tab: BrowserTab) -> F64 {
  var largest = 0.0
  for seat in 0..seated(tab).size {
    for word in 0..beads_at(tab, seat).size {
      bead = css("[data-seat='{seat}'] > g:nth-child({word + 2}) text")
      largest = max(largest, tab.attribute(bead, "font-size")?.to_float() else panic("no size"))
    }
  }

  largest * tab.bounding_box(css("svg[role=group]")).width / 1000.0
}

test "on any screen, a show zooms in just if its largest beads have a font under 9 pixels" {
  set_time_limit(120s)

  // Long words are written smaller, however few there are.
  long = Message("ha".repeat(50))
  tab = open_game(
    each(
      List.filled(2, Message("cat")),
      List.filled(2, Message("cat ".repeat(14))),
      List.filled(2, Message("cat ".repeat(15))),
      [long, long, long],
      [long, long, "{long} ha"],
    )
  )
  for (width, height) in [(390, 800), (450, 800), (456, 800), (1280, 800), (1920, 1080)] {
    tab.resize(width, height)
    is_too_small = largest_font_on_screen(tab) < 9.0
    tab.click("Play")
    expect magnification(tab) == if is_too_small { 2.0 } else { 1.0 }
    tab.click("Turn to Ann")
    expect magnification(tab) == 1.0

    // Otherwise the next click on the card would make a double click, which zooms.
    wait(1s)
  }
}

test "however a show starts, it zooms as the button does, and stays there through a pause" {
  set_time_limit(120s)
  tab = open_words(21)
  tab.click("Zoom in")
  zoomed = tab.bounding_box(css("svg[role=group]"))
  tab.reload()
  start = each("Play", "Replay", "Reveal the threads")
  if start == "Replay" {
    tab.click("Play")
    wait_for_the_crown(tab)
  } else if start == "Reveal the threads" {
    tab.store(:local, "round", json.encode(saved_party(tab)))
    tab.store(:local, "game", none)
    tab.click("Finish your game")
  }

  for button in [start, "Pause", "Next seat", "Resume"] {
    tab.click(button)
    expect tab.bounding_box(css("svg[role=group]")) == zoomed
  }

  press(tab, "Unrolled, Table")
  expect tab.bounding_box(css("svg[role=group]")) == zoomed
}

test "however a show is left early, it zooms back out" {
  tab = open_words(21)
  tab.click("Play")
  expect magnification(tab) == 2.0
  way_out = each(
    "Turn to Ann",
    "Pause, Turn to Ann",
    "New game, Close",
    "Examples, The shopping list, Replace",
    "Guests, Remove Bo",
    "Unrolled, Turn to Ann, Table",
  )
  press(tab, way_out)
  expect magnification(tab) == 1.0
}

test "a zoom that someone has set is left as they set it" {
  (buttons, chosen) = each(
    ("Zoom in, Play", 2.0),
    ("Zoom in, Zoom in, Play", 4.0),
    ("Zoom in, Zoom out, Play", 1.0),
    ("Play, Zoom in", 4.0),
    ("Play, Zoom out, Zoom in", 2.0),
    ("Play, Show all, Unrolled, Table", 1.0),
  )
  tab = open_words(21)
  press(tab, buttons)
  expect magnification(tab) == chosen
  wait_for_the_crown(tab)
  expect magnification(tab) == chosen
  tab.click("Replay")
  expect magnification(tab) == chosen
}

test "dragging the table during a show doesn't keep it zoomed in for the crown" {
  tab = open_words(21)
  tab.click("Play")
  before = tab.bounding_box(css("svg[role=group]"))
  tab.point_at(css(".round"), 100.0, 300.0)
  tab.pointer_down()
  tab.point_at(css(".round"), 200.0, 250.0)
  tab.pointer_up()
  expect tab.bounding_box(css("svg[role=group]")).x > before.x
  wait_for_the_crown(tab)
  expect magnification(tab) == 1.0
}

test "between shows, a change of layout starts the zoom afresh" {
  tab = open_words(21)
  press(tab, "Zoom in, Unrolled, Table")
  expect magnification(tab) == 1.0
  tab.click("Play")
  expect magnification(tab) == 2.0
}
