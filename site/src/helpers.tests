import codec
import json
import test_tabs { BoundingBox, BrowserTab, css, open_blank_tab, open_tab, wait }
import ./rules/evening { Evening }
import ./rules/party { Guest, Message, Name, Party }
import ./rules/scoring { Scoring }
import ./state/game { Game }

const names: List<Name> = [
  "Ann", "Bo", "Cy", "Di", "Ed", "Flo", "Gil", "Hal", "Ivy", "Jo", "Kit", "Lu",
]

// Opens the page on a game in which Ann, Bo, Cy and so on typed these.
pub fn open_game(messages: [Message], scoring: Scoring = Scoring {}) -> BrowserTab {
  var party = Party()
  for at, message in messages { _ = party.add(names[at], message) }
  open_party(party, scoring: scoring)
}

pub fn open_party(party: Party, scoring: Scoring = Scoring {}) -> BrowserTab {
  open_saved(Game(party, scoring: scoring))
}

pub fn open_saved(game: Game) -> BrowserTab {
  tab = open_blank_tab()
  tab.store(:local, "game", json.encode(game))
  tab.visit("/")
  tab
}

// Each round is written as in "Ann: cat / Bo: bat / Cy:", where Cy sat out.
pub fn evening_of(rounds: [Text]) -> Evening { evening_from(rounds.map(round => party_of(round))) }

pub fn evening_from(parties: [Party]) -> Evening {
  var evening = Evening(parties[0])
  for party in parties[1..] { expect evening.add_round(party) }
  evening
}

fn party_of(round: Str) -> Party {
  var party = Party()
  for seat, line in round.split_text(" / ").list() {
    (name, typed) = line.cut(':')
    id = (names.find_where(it => it == name) else panic("no such guest")) + 1
    message = Message((typed else panic("no colon")).trim())
    expect party.put_back(Guest { id, name: Name(name), message }, seat)
  }

  party
}

// Bo wins the first round and Cy the second. In the third, Cy sits out, Ed joins in, and Ann and Bo
// share the crown.
pub const three_rounds: List<Text> = [
  "Ann: my mother likes cream / Bo: my brother likes cream / Cy: my brother likes scream / Di: my brother likes scream",
  "Bo: the cat went home / Cy: the dog went home / Di: the dog want home / Ann: dog want home",
  "Cy: / Di: buy milk and jam / Ann: buy silk and jam / Bo: buy silk and ham / Ed: buy silk and ham",
]

pub fn open_evening(rounds: [Text]) -> BrowserTab {
  open_saved(Game { evening: evening_of(rounds) })
}

// Opens what an earlier version of the page saved, or else put in a link.
pub fn open_old(game: Str, is_saved: Bool) -> BrowserTab {
  tab = open_tab("/")
  if is_saved {
    tab.store(:local, "game", game)
    tab.reload()
  } else {
    tab.visit("/#{codec.base64_url(game)}")
    wait(100ms)
  }

  tab
}

// Presses Copy link, and gives the address that opens that link in a test.
pub fn copied_link(tab: BrowserTab) -> Text {
  tab.click("Copy link")
  link = tab.copied() else panic("nothing was copied")
  "/#{link.cut('#').1 else panic("the link has no game")}"
}

// The saved rounds, written as `evening_of` takes them.
pub fn saved_rounds(tab: BrowserTab) -> List<Text> {
  saved_game(tab).evening.parties().map(party => {
    party.guests.map(guest => Text("{guest.title()}: {guest.message}".trim())).join(" / ")
  })
}

// Clicks each in turn, or chooses it if it's a round, as in "Round 2, Guests".
pub fn press(tab: BrowserTab, buttons: Str) {
  for button in buttons.split_text(", ") {
    if button.starts_with("Round ") { tab.type("Round on show", button) } else { tab.click(button) }
  }
}

// The heading of the dialog that's passed from hand to hand.
pub fn heading(tab: BrowserTab) -> Text { tab.texts(css("dialog h2")).join("") }

// A newcomer types their own name, as everyone does in a new game.
pub type Who = called(Text) | newcomer(Text)

// Checks that the open turn is theirs, and types it without passing it on.
pub fn type_turn(tab: BrowserTab, who: Who, words: Str) {
  field = if has_anyone_whispered(tab) { "What did you hear?" } else { "What did you whisper?" }
  match who {
    :called(name) => {
      expect heading(tab) == "Your turn, {name}" and not tab.is_visible("Your name")
      expect tab.is_focused(field) and tab.value(field) == ""
    }
    :newcomer(name) => {
      expect tab.is_focused("Your name") and not tab.is_visible("Sit this one out")
      tab.type("Your name", name)
    }
  }

  tab.type(field, words)
}

fn has_anyone_whispered(tab: BrowserTab) -> Bool {
  sealed = tab.texts(css("dialog p"))[0].strip_prefix("Sealed so far: ") else return false
  sealed.split_text(" → ").list().any(turn => not turn.ends_with("(sat out)"))
}

pub fn take_turn(tab: BrowserTab, who: Who, words: Str) {
  type_turn(tab, who, words)
  tab.press("enter")
}

// Moves a guest one seat down the Guests tab, by the keyboard.
pub fn move_down(tab: BrowserTab, seat: Int) {
  tab.focus(css(".guests li:nth-child({seat + 1}) .sortable-handle"))
  for key in ["space", "down", "space"] { tab.press(key) }
}

// Presses Undo on one guest's toast.
pub fn undo(tab: BrowserTab, name: Str) {
  toasts = tab.texts(css("[data-kind]"))
  at = toasts.find_where(toast => toast.starts_with(name)) else panic("they have no toast")
  tab.click(css("[data-kind]:nth-child({at + 1}) button", text: "Undo"))
}

pub fn open_guests(messages: [Message]) -> BrowserTab {
  tab = open_game(messages)
  tab.click("Guests")
  tab
}

pub fn saved_game(tab: BrowserTab) -> Game {
  json.decode<Game>(tab.stored(:local, "game") else panic("nothing was saved"))
}

pub fn saved_party(tab: BrowserTab) -> Party { saved_game(tab).evening.latest().party }

pub fn seated(tab: BrowserTab) -> List<Text> { tab.texts(css(".place-card text")) }

// Opens the Standings or the Evening tab, and gives the cells of each row of its table.
pub fn rows_in(tab: BrowserTab, panel: Str) -> List<List<Text>> {
  tab.click(panel)
  columns = if panel == "Standings" { 4 } else { 5 }
  tab.texts(css("tbody td")).chunks(columns).map(cells => cells.list())
}

// The words on the threads at one seat.
pub fn beads_at(tab: BrowserTab, seat: Int) -> List<Text> {
  tab.texts(css("[data-seat='{seat}'] .bead text"))
}

fn is_in_the_dish(part: BoundingBox, dish: BoundingBox) -> Bool {
  radius = dish.width / 2.0
  (x, y) = (part.x - dish.x - radius, part.y - dish.y - radius)
  max(-x, x + part.width).hypot(max(-y, y + part.height)) <= radius
}

// Each line holds all of its text, and is on the plate, below the one before and above the buttons.
pub fn check_plate(tab: BrowserTab) {
  (frame, parts) = (tab.bounding_box(css(".plate")), tab.bounding_boxes(css(".plate p, .controls")))
  var bottom = frame.y
  for part in parts {
    expect part.y >= bottom - 1.0 and part.x >= frame.x and part.width <= frame.width
    bottom = part.y + part.height
  }

  expect bottom <= frame.y + frame.height + 1.0

  // Where the plate lies on the table with no backing of its own, it's the round dish.
  is_bare = tab.count(css(".round:not(.zoomed) .plate:not(:has(.crowded))")) == 1
  dish = if is_bare { some(tab.bounding_box(css(".dish"))) } else { none }
  for line in [".speaker", ".title", ".lead"].map(it => css(".plate {it}")) {
    if tab.count(line) == 0 { continue }
    expect not tab.overflows_horizontally(line)
    if dish is some(circle) and circle.overlaps(frame) {
      expect is_in_the_dish(tab.bounding_box(line), circle)
    }
  }
}

// 12 rounds of 12 guests with the longest names, each of whom has 140 characters. If `is_level`,
// every listener makes the same slip, so all share each crown and the lead.
pub fn largest_evening(is_level: Bool) -> Evening {
  var parties = List<Party>()
  for round in 0..12 {
    var party = Party()
    for seat in 0..12 {
      guest = (round + seat) % 12
      words = if is_level {
        "{"a b ".repeat(34)}{if seat % 2 == 0 { "milk" } else { "silk" }}"
      } else {
        List.filled_by(70, at => "{Char('a' + u8((at * (seat + 1) + round) % 26))} ").join("")
      }

      name = Name(names[guest].pad_end(16, fill: 'w'))
      expect party.put_back(Guest { id: guest + 1, name, message: Message(words) }, seat)
    }

    parties.push(party)
  }

  evening_from(parties)
}
