import json
import test_tabs { BrowserTab, css, open_tab, wait }
import /site/src/helpers { beads_at, open_guests, seated, take_turn, type_turn }
import /site/src/rules/party { Party }

with test_tabs

// Most of these tests start one turn into a new game.
fn let_zed_whisper(tab: BrowserTab) {
  tab.click("New game")
  type_turn(tab, :newcomer("Zed"), "purple elephant")
  expect tab.is_disabled("Reveal the threads")
  tab.click("Pass it on")
}

test "guests type in secret, and the reveal plays their game" {
  tab = open_tab("/")
  let_zed_whisper(tab)
  expect tab.is_visible("Who heard it from Zed?") and tab.is_focused("Your name")
  expect not tab.screen().contains("elephant") and tab.value("What did you hear?") == ""
  type_turn(tab, :newcomer("Yan"), "purple elegant")

  // The last guest counts once, whether or not they pass it on.
  if each(true, false) { tab.double_click("Pass it on") }
  tab.click("Reveal the threads")
  expect seated(tab) == ["Zed", "Yan"] and not tab.screen().contains("elegant")
  wait(6s)
  expect tab.screen().contains("elegant") and beads_at(tab, 1) == ["purple", "elegant"]
  expect tab.texts(css(".coronation .title")) == ["Yan"]
  tab.click("New game")
  expect tab.value("What did you whisper?") == ""
}

test "a blank version can't be passed on" {
  tab = open_tab("/")
  let_zed_whisper(tab)
  take_turn(tab, :newcomer("Yan"), " \u{a0}")
  expect tab.is_visible("Sealed so far: Zed") and tab.is_disabled("Reveal the threads")
}

test "a round outlasts Escape and a reload, and leaves the table alone" {
  tab = open_tab("/")
  let_zed_whisper(tab)
  type_turn(tab, :newcomer("Yan"), "half a th")
  tab.press("escape")
  expect seated(tab)[0] == "Ada"
  tab.click("Finish your game")
  expect tab.value("What did you hear?") == "half a th"
  tab.reload()
  tab.click("Finish your game")
  expect tab.is_visible("Sealed so far: Zed")
  tab.click("Start over")
  tab.click("Discard")
  expect tab.is_visible("Who began the whisper?")
}

test "the twelfth guest ends the round" {
  tab = open_tab("/")
  let_zed_whisper(tab)
  for _ in 0..11 { take_turn(tab, :newcomer(""), "purple") }

  expect seated(tab).size == 12 and seated(tab)[11] == "Guest 12" and tab.is_visible("Pause")
}

test "the twelfth guest doesn't end the round by pressing Enter after their name" {
  tab = open_tab("/")
  let_zed_whisper(tab)
  for _ in 0..10 { take_turn(tab, :newcomer(""), "purple") }

  tab.type("Your name", "Last")
  tab.press("enter")
  expect seated(tab)[0] == "Ada" and tab.value("Your name") == "Last"
}

test "a turn that's half typed outlasts a reload" {
  tab = open_tab("/")
  let_zed_whisper(tab)
  type_turn(tab, :newcomer("Yan"), "half a th")
  tab.reload()
  tab.click("Finish your game")
  expect tab.value("Your name") == "Yan" and tab.value("What did you hear?") == "half a th"
}

type Slip = enter_too_soon | escape | reload | close_the_tab

test "no slip loses a turn, at any seat" {
  set_time_limit(120s)
  slip = each(Slip.all)
  var tab = open_tab("/")
  tab.click("New game")
  for seat in 0..12 {
    (opener, field) = if seat == 0 {
      ("New game", "What did you whisper?")
    } else {
      ("Finish your game", "What did you hear?")
    }

    tab.type("Your name", "G{seat}")
    if slip == :enter_too_soon { tab.press("enter") }
    tab.type(field, "w{seat}")
    if slip == :escape { tab.press("escape") }
    if slip == :reload { tab.reload() }
    if slip == :close_the_tab {
      tab.close()
      tab = open_tab("/")
    }

    if slip != :enter_too_soon { tab.click(opener) }
    tab.press_in(field, "enter")
  }

  tab.click("Turn to G0")
  expect seated(tab) == List.filled_by(12, seat => "G{seat}")
  expect tab.texts(css(".bead text")) == List.filled_by(12, seat => "w{seat}")
}

test "a guest who left the last game can't be put back into the new one" {
  tab = open_guests(["cat", "bat"])
  tab.click("Remove Bo")
  expect tab.is_visible("Undo")
  let_zed_whisper(tab)
  type_turn(tab, :newcomer("Yan"), "purple")
  tab.click("Reveal the threads")
  tab.click("Replace")
  expect not tab.is_visible("Undo")
}

test "a game that's begun in the middle of a show is still revealed from its start" {
  tab = open_tab("/")
  tab.click("Play")
  tab.click("Guests")
  let_zed_whisper(tab)
  type_turn(tab, :newcomer("Yan"), "purple elegant")
  tab.click("Reveal the threads")
  expect tab.texts(css(".story .words")) == ["purple elephant", "· · ·"]
}

test "the reveal asks before it replaces a game that was typed, and Cancel keeps both" {
  tab = open_guests(["cat", "bat"])
  let_zed_whisper(tab)
  type_turn(tab, :newcomer("Yan"), "purple")
  tab.click("Reveal the threads")
  expect seated(tab) == ["Ann", "Bo"]
  tab.click("Cancel")
  tab.click("Close")
  expect seated(tab) == ["Ann", "Bo"]
  tab.click("Finish your game")
  tab.click("Reveal the threads")
  tab.click("Replace")
  expect seated(tab) == ["Zed", "Yan"] and tab.is_visible("Pause")
}

test "the reveal has the turns that were taken in another tab, even if this one hasn't heard" {
  tab = open_tab("/")
  let_zed_whisper(tab)
  elsewhere = Party.seating([("Zed", "purple elephant"), ("Xi", "purple")]) else panic("full")
  tab.store(:local, "round", json.encode(elsewhere), is_heard: false)
  type_turn(tab, :newcomer("Yan"), "people")
  tab.click("Reveal the threads")
  expect seated(tab) == ["Zed", "Xi", "Yan"]
}

test "Take back reopens each turn, last first, with its name and without its words" {
  tab = open_tab("/")
  let_zed_whisper(tab)
  type_turn(tab, :newcomer("Yan"), "purple elegant")
  tab.click("Pass it on")
  type_turn(tab, :newcomer("Xi"), "half a th")
  tab.click("Take back")
  expect tab.value("Your name") == "Yan" and tab.value("What did you hear?") == ""
  expect tab.is_visible("Sealed so far: Zed") and tab.is_disabled("Reveal the threads")
  tab.click("Take back")
  expect tab.value("Your name") == "Zed" and tab.value("What did you whisper?") == ""
  expect not tab.is_visible("Take back")
}
