import test_tabs { BrowserTab, becomes_true, css, open_tab, wait }
import /site/src/helpers { open_game }

with test_tabs

// How many times as wide as its frame the table is drawn.
fn magnification(tab: BrowserTab) -> F64 {
  picture = tab.bounding_box(css("svg[role=group]"))
  (picture.width / tab.bounding_box(css(".round")).width).round_to(2)
}

fn wait_for_the_crown(tab: BrowserTab) {
  tab.set_frame_rate(2)
  wait(1m)
  expect tab.is_visible("Replay")
}

fn open_words(count: Int) -> BrowserTab { open_game(["cat ".repeat(count), "bat"]) }

test "the first example's show is zoomed in on a phone, and not on a laptop" {
  (width, during_the_show) = each((390, 2.0), (1280, 1.0))
  tab = open_tab("/")
  tab.resize(width, 800)
  expect magnification(tab) == 1.0
  tab.click("Play")
  expect magnification(tab) == during_the_show
  wait_for_the_crown(tab)
  expect magnification(tab) == 1.0
}

test "a show of 21 words is zoomed in on a laptop, until someone zooms out" {
  tab = open_words(21)
  tab.click("Play")
  expect magnification(tab) == 2.0
  for button in ["Zoom out", "Pause", "Next seat", "Resume"] {
    tab.click(button)
    expect magnification(tab) == 1.0
  }
}
