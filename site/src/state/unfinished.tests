import codec
import json
import test_tabs { BrowserTab, css, open_tab, wait }
import /site/src/helpers {
  copied_link, evening_of, heading, open_evening, open_game, press, rows_in, saved_game,
  saved_party, saved_rounds, seated, take_turn, three_rounds, type_turn,
}
import ./game { Game }

with test_tabs

// Who is called, in order, if they all sit out.
fn roll_call(tab: BrowserTab) -> Text {
  var order = List<Text>()
  while heading(tab).strip_prefix("Your turn, ") is some(name) {
    order.push(name)
    tab.click("Sit this one out")
  }

  order.join(" ")
}

test "a next round calls each guest by name, and its reveal plays it without a question" {
  tab = open_evening(three_rounds[..1])
  tab.click("Next round")
  take_turn(tab, :called("Bo"), "the cat went home")
  take_turn(tab, :called("Cy"), "the dog went home")
  take_turn(tab, :called("Di"), "the dog want home")

  // The last guest counts once, whether or not they pass it on.
  tab.type("What did you hear?", "dog want home")
  if each(true, false) { tab.click("Pass it on") }
  tab.click("Reveal the threads")
  expect saved_rounds(tab) == three_rounds[..2] and tab.count(css("dialog")) == 0
  expect tab.is_visible("Pause") and tab.texts(css(".story .name")) == ["Bo", "Cy", "Di", "Ann"]
}

test "if the first guest sits out, the next one whispers, and newcomers come last" {
  tab = open_evening(three_rounds[..2])
  press(tab, "Round 1, Next round, Sit this one out")
  expect tab.is_visible("What did you whisper?") and tab.is_visible("Sealed so far: Cy (sat out)")
  take_turn(tab, :called("Di"), "buy milk and jam")
  expect tab.is_visible("What did you hear?") and tab.is_disabled("Reveal the threads")
  take_turn(tab, :called("Ann"), "buy silk and jam")
  take_turn(tab, :called("Bo"), "buy silk and ham")
  take_turn(tab, :newcomer("Ed"), "buy silk and ham")
  tab.click("Reveal the threads")
  expect saved_game(tab).evening == evening_of(three_rounds)
  expect seated(tab) == ["Di", "Ann", "Bo", "Ed"]
  tab.click("Next round")
  expect roll_call(tab) == "Ann Bo Ed Cy Di"
}

test "the order starts just after whoever really began, or at the top if nobody did" {
  (latest, order) = each(
    ("Ann: a / Bo: b / Cy:", "Bo Cy Ann"),
    ("Ann: / Bo: / Cy: c", "Ann Bo Cy"),
    ("Bo: / Ann: / Cy:", "Bo Ann Cy"),
    ("Ann: a", "Ann"),
  )
  tab = open_evening([latest])
  tab.click("Next round")
  expect roll_call(tab) == order
}

test "an early reveal sits out everyone who hasn't been called" {
  tab = open_evening(three_rounds)
  tab.click("Next round")
  take_turn(tab, :called("Ann"), "cat")
  tab.type("What did you hear?", "half a th")
  tab.click("Sit this one out")
  take_turn(tab, :called("Ed"), "bat")
  tab.click("Reveal the threads")
  expect saved_rounds(tab)[3] == "Ann: cat / Bo: / Ed: bat / Cy: / Di:"
}

test "a full table takes no newcomer, and needs two versions however its last guest ends" {
  tab = open_game(List.filled(12, Message("cat")))
  tab.click("Next round")
  for _ in 0..11 { tab.click("Sit this one out") }
  tab.type("What did you whisper?", "alone")
  tab.press("enter")
  expect heading(tab) == "Your turn, Ann" and tab.is_disabled("Reveal the threads")
  tab.click("Sit this one out")
  expect tab.is_visible("A reveal needs two versions.") and tab.is_disabled("Reveal the threads")
  for _ in 0..3 { tab.click("Take back") }
  take_turn(tab, :called("Kit"), "cat")
  take_turn(tab, :called("Lu"), "bat")
  tab.click("Sit this one out")
  expect tab.count(css("dialog input")) == 0 and tab.is_focused("Reveal the threads")
  tab.click("Reveal the threads")
  expect seated(tab) == ["Kit", "Lu"] and saved_game(tab).evening.guest_ids().size == 24
}

test "if everyone sits out, a newcomer is asked what they whispered" {
  tab = open_evening(["Ann: cat / Bo: bat"])
  press(tab, "Next round, Sit this one out, Sit this one out")
  expect heading(tab) == "Is anyone else joining in?"
  expect tab.is_visible("Sealed so far: Bo (sat out) → Ann (sat out)")
  expect tab.texts(css("dialog label")) == ["Your name", "What did you whisper?"]
}

test "if a full table sits out, there's nothing to reveal, and the focus is on Take back" {
  tab = open_game(List.filled(12, Message("cat")))
  tab.click("Next round")
  for _ in 0..12 { tab.click("Sit this one out") }
  expect heading(tab) == "Everyone has had their turn"
  expect tab.is_visible("A reveal needs two versions.") and tab.is_focused("Take back")
}

test "an unfinished round outlasts a reload, and none of its words is shown or put in a link" {
  tab = open_evening(three_rounds)
  tab.click("Next round")
  take_turn(tab, :called("Ann"), "purple elephant")
  tab.reload()
  for panel in ["Story", "Guests", "Standings"] {
    tab.click(panel)
    expect not tab.screen().contains("elephant")
  }

  link = copied_link(tab)
  expect not (codec.from_base64(link.trim_prefix("/#")) else panic("not a link")).contains(
    "elephant"
  )
  friend = open_tab(link, browser: "friend")
  wait(100ms)
  expect saved_rounds(friend) == three_rounds and friend.is_visible("Next round")

  tab.click("Finish round 4")
  expect heading(tab) == "Your turn, Bo" and not tab.screen().contains("elephant")
  tab.click("Take back")
  expect heading(tab) == "Your turn, Ann" and tab.value("What did you whisper?") == ""
}

test "Take back reopens a newcomer's turn with their name, and one that was sat out" {
  tab = open_evening(["Ann: cat"])
  press(tab, "Next round, Sit this one out")
  take_turn(tab, :newcomer("Zed"), "purple")
  tab.click("Take back")
  expect tab.value("Your name") == "Zed" and tab.value("What did you whisper?") == ""
  tab.click("Take back")
  take_turn(tab, :called("Ann"), "dog")
  expect tab.value("Your name") == ""
}

test "Start over discards the round, and calls its first guest again" {
  tab = open_evening(three_rounds)
  tab.click("Next round")
  tab.type("What did you whisper?", "cat")
  if each(true, false) { tab.click("Pass it on") }
  press(tab, "Start over, Discard")
  expect heading(tab) == "Your turn, Ann" and tab.is_focused("What did you whisper?")
  tab.click("Close")
  expect tab.is_visible("Next round") and saved_rounds(tab) == three_rounds
}

test "starting one kind of round asks before it discards the other, even half a turn" {
  (first, second) = each(("New game", "Next round"), ("Next round", "New game"))
  tab = open_evening(three_rounds)
  press(tab, "{second}, Close, {first}")
  tab.type("What did you whisper?", "purple")
  press(tab, "Close, {second}, Cancel")
  tab.click(if first == "New game" { first } else { "Finish round 4" })
  expect tab.value("What did you whisper?") == "purple"
  press(tab, "Close, {second}, Discard")
  expect tab.value("What did you whisper?") == ""
}

test "a round that's only been looked at calls the guests as they are when it's begun" {
  tab = open_evening(three_rounds)
  press(tab, "Next round, Close, Guests, Remove Bo, Next round")
  expect roll_call(tab) == "Ann Ed Cy Di"
}

// Who the dialog says will be called, before the first turn.
fn line_up(tab: BrowserTab) -> Text {
  tab.texts(css("dialog p")).join("").cut_text("the same way: ").1 else ""
}

const big_cat = "Ann: a big cat / Bo: a pig bat / Cy: a wig hat"

test "a guest who is put back while the dialog is open is called, and has one row in the tally" {
  tab = open_evening([big_cat])
  press(tab, "Guests, Remove Bo, Next round")
  expect line_up(tab) == "Cy → Ann"
  tab.click("Undo")
  expect line_up(tab) == "Bo → Cy → Ann"
  tab.focus(css("#turn-words"))
  for (name, words) in [("Bo", "milk"), ("Cy", "milk"), ("Ann", "silk")] {
    take_turn(tab, :called(name), words)
  }

  press(tab, "Reveal the threads, Evening, End the show")
  expect rows_in(tab, "Evening").map(cells => cells.join(" "))
    == ["Cy 2 1 10 10", "Ann 1 1 5 5", "Bo 1 0 8 8"]
}

test "a guest who is removed in another tab isn't called, unless the round has begun" {
  (tab, has_bo_typed) = (open_evening([big_cat]), each(false, true))
  tab.click("Next round")
  if has_bo_typed { take_turn(tab, :called("Bo"), "milk") }
  press(open_tab("/"), "Guests, Remove Bo")
  if not has_bo_typed { expect line_up(tab) == "Cy → Ann" }
  take_turn(tab, :called("Cy"), "milk")
  take_turn(tab, :called("Ann"), "silk")
  tab.click("Reveal the threads")
  expect saved_rounds(tab)[1]
    == "{if has_bo_typed { "Bo: milk / " } else { "" }}Cy: milk / Ann: silk"
}

type Few = Int where 0 <= it <= 3
type Edit = undo | add | remove(Few) | move(Few, to: Few) | retell(Few, is_blank: Bool) | delete
type Edits = List<Edit> where it.size <= 5

// The Undo is this tab's own, and the rest are another's edits to the latest round.
fn make_edit(tab: BrowserTab, step: Edit) {
  var elsewhere = saved_game(tab)
  (latest, seats) = (elsewhere.evening.latest().id, saved_party(tab).ids())
  match step {
    :undo => {
      if tab.is_visible("Undo") { tab.click("Undo") }
      return
    }
    :add => _ = elsewhere.evening.add_guest(latest, [])
    :remove(seat) => elsewhere.evening.remove(latest, seats.get(seat) else return)
    :move(seat, to) => elsewhere.evening.move(latest, seats.get(seat) else return, to)
    :retell(seat, is_blank) => {
      elsewhere.evening.retell(latest, seats.get(seat) else return, if is_blank { "" } else { "a" })
    }
    :delete => elsewhere.evening.delete_round(latest)
  }

  tab.store(:local, "game", json.encode(elsewhere))
}

// The latest round's guests, starting just after the first who typed anything.
fn model_line_up(tab: BrowserTab) -> List<Text> {
  guests = saved_party(tab).guests
  first = (guests.find_where(it => it.message != "") else -1) + 1
  (guests[first..] + guests[..first]).map(it => it.title())
}

test "an open dialog follows any edits until the first turn is typed or sat out, and none after" (
  before: Edits,
  is_typed: Bool,
  after: Edits,
) {
  set_time_limit(120s)
  tab = open_evening(["Bo: a / Cy: a / Ann: a", "Cy: / Di: a / Ann: a / Bo: a"])
  press(tab, "Guests, Remove Di, Story, Next round")
  for step in before {
    make_edit(tab, step)
    expect line_up(tab) == model_line_up(tab).join(" → ")
  }

  settled = model_line_up(tab)
  if settled.is_empty() { return }
  if is_typed { tab.type(css("#turn-words"), "m") } else { tab.click("Sit this one out") }
  for step in after { make_edit(tab, step) }
  expect roll_call(tab) == settled[if is_typed { 0 } else { 1 }..].join(" ")
}

test "a first turn that's erased or taken back is still the same guest's, until it's opened afresh" {
  tab = open_evening([big_cat])
  tab.click("Next round")
  tab.type(css("#turn-words"), "milk")
  other = open_tab("/")
  press(other, "Guests, Remove Bo")
  if each(true, false) {
    tab.type(css("#turn-words"), "")
  } else {
    press(tab, "Pass it on, Take back")
  }

  expect line_up(tab) == "Bo → Cy → Ann"
  press(tab, "Close, Next round")
  expect line_up(tab) == "Cy → Ann"
  other.click("Remove Cy")
  expect line_up(tab) == "Ann"
}

test "after Start over, the dialog follows the guests again" {
  tab = open_evening([big_cat])
  press(tab, "Guests, Remove Bo, Next round, Sit this one out, Start over, Discard, Undo")
  expect line_up(tab) == "Bo → Cy → Ann"
}

test "the first turn settles on the guests as they are, even if this tab hasn't heard of an edit" {
  tab = open_evening([big_cat])
  tab.click("Next round")
  elsewhere = Game { evening: evening_of(["Ann: a big cat / Bo: a pig bat"]) }
  tab.store(:local, "game", json.encode(elsewhere), is_heard: false)
  if each(true, false) {
    take_turn(tab, :called("Bo"), "milk")
  } else {
    tab.click("Sit this one out")
  }

  expect roll_call(tab) == "Ann"
}

test "once it's begun, only a new name reaches it, and nobody takes a called guest's id" {
  tab = open_evening(["Ann: cat / Bo: bat / Cy: hat"])
  tab.click("Next round")
  take_turn(tab, :called("Bo"), "dog")
  press(tab, "Close, Guests")
  tab.type("Name of guest 3", "Cyrus")
  tab.click("Remove Cyrus")
  wait(20s)
  tab.click("Add a guest")
  tab.click("Finish round 2")
  take_turn(tab, :called("Cyrus"), "fog")
  tab.click("Sit this one out")
  take_turn(tab, :newcomer("Bo"), "log")
  press(tab, "Close, Add a guest, Finish round 2, Reveal the threads")
  expect saved_rounds(tab)[1] == "Bo: dog / Cyrus: fog / Ann: / Bo: log"
  expect saved_game(tab).evening.guest_ids() == [1, 2, 4, 6, 2, 3, 1, 5]
}

test "a newcomer isn't taken for someone in an earlier round, or for someone who may be put back" {
  tab = open_evening(["Ann: a / Bo: b / Cy: c", "Ann: a"])
  press(tab, "Guests, Round 1, Remove Cy, Next round")
  take_turn(tab, :called("Ann"), "cat")
  take_turn(tab, :newcomer("Cy"), "bat")
  press(tab, "Reveal the threads, Undo")
  expect saved_game(tab).evening.guest_ids() == [1, 2, 3, 1, 1, 4]
}

test "nor is a newcomer in another tab" {
  tab = open_evening(["Ann: a / Bo: b"])
  press(tab, "Guests, Remove Bo")
  other = open_tab("/")
  press(other, "Next round, Sit this one out")
  expect tab.is_visible("Undo")
  take_turn(other, :newcomer("Zed"), "cat")
  expect not tab.is_visible("Undo")
}

test "an example asks before it discards a next round, even on another example" {
  tab = open_tab("/")
  tab.click("Next round")
  take_turn(tab, :called("Ben"), "cat")
  press(tab, "Close, Examples, The shopping list")
  expect tab.has_text(css("dialog"), "1 round would go, and so would the unfinished one.")
  press(tab, "Cancel, Finish round 2")
  expect heading(tab) == "Your turn, Cleo"
  press(tab, "Close, Examples, The shopping list, Replace, Next round")
  expect heading(tab) == "Your turn, Omar"
}

test "an example leaves an unfinished new game alone" {
  tab = open_tab("/")
  tab.click("New game")
  take_turn(tab, :newcomer("Zed"), "cat")
  press(tab, "Close, Examples, The shopping list, Finish your game")
  expect tab.is_visible("Sealed so far: Zed")
}

test "two tabs take turns in one round, and it's added once" {
  first = open_evening(["Ann: a / Bo: b"])
  second = open_tab("/")
  for tab in [first, second] { tab.click("Next round") }
  take_turn(first, :called("Bo"), "cat")
  second.type("What did you hear?", "bat")
  second.click("Reveal the threads")
  expect first.count(css("dialog")) == 0 and saved_rounds(first)[1..] == ["Bo: cat / Ann: bat"]
}

test "words aren't sealed under the next guest's name, if another tab has taken the turn" {
  tab = open_evening(["Ann: a / Bo: b"])
  tab.click("Next round")
  tab.type("What did you whisper?", "cat")
  var elsewhere = Turns.after(saved_game(tab).evening.latest().party)
  elsewhere.sit_out()
  tab.store(:local, "round", json.encode(elsewhere), is_heard: false)
  tab.click(each("Pass it on", "Sit this one out"))
  expect tab.is_visible("Sealed so far: Bo (sat out)")
}

test "there's no next round while the evening is full" {
  tab = open_evening(List.filled(12, "Ann: a / Bo: b"))
  expect tab.is_disabled("The evening is full") and not tab.is_visible("Next round")
  press(tab, "Delete round 12, Delete")
  expect tab.is_enabled("Next round")
}

test "if the evening fills up meanwhile, an unfinished round is kept until there's room for it" {
  full = List.filled(12, Text("Ann: milk / Bo: silk"))
  tab = open_evening(full[..11])
  tab.click("Next round")
  take_turn(tab, :called("Bo"), "cat")
  type_turn(tab, :called("Ann"), "bat")
  tab.store(:local, "game", json.encode(Game { evening: evening_of(full) }))
  tab.reload()
  tab.click("The evening is full")
  expect heading(tab) == "Your turn, Ann"
  tab.click("Reveal the threads")
  expect tab.is_visible("The evening is full. Delete a round to make room for this one.")
  expect saved_rounds(tab) == full
  press(tab, "Close, Delete round 12, Delete, Finish round 12, Reveal the threads")
  expect seated(tab) == ["Bo", "Ann"] and saved_rounds(tab)[11] == "Bo: cat / Ann: bat"
}

test "an unfinished round that an earlier version of the page saved opens in mid-turn" {
  turns = `{"stet_version":2,"party":{"guests":[{"id":2,"name":"Bo","message":"milk"},`
    + `{"id":3,"name":"Cy","message":""},{"id":1,"name":"Ann","message":""}]},"taken":1,"called":3}`
  tab = open_evening([big_cat])
  tab.store(:local, "round", turns)
  tab.store(:local, "draft", `{"name":"","message":"sil"}`)
  tab.reload()
  tab.click("Finish round 2")
  expect heading(tab) == "Your turn, Cy" and tab.is_visible("Sealed so far: Bo")
  expect tab.value("What did you hear?") == "sil"
}

test "a round that's played after one is deleted doesn't inherit its places for Undo" {
  tab = open_evening(["Cy: a / Bo: b", "Ann: a / Bo: b / Cy: c"])
  press(tab, "Guests, Remove Bo, Undo, Delete round 2, Delete, Next round")
  take_turn(tab, :called("Bo"), "cat")
  take_turn(tab, :called("Cy"), "bat")
  press(tab, "Reveal the threads, Guests, Remove Bo, Undo")
  expect saved_rounds(tab)[1] == "Bo: cat / Cy: bat"
}
