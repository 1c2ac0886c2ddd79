import json
import test_tabs { BrowserTab, css, open_blank_tab }
import ./rules/party { Message, Name, Party }
import ./rules/scoring { Scoring }
import ./state/game { Game }

const names: List<Name> = [
  "Ann", "Bo", "Cy", "Di", "Ed", "Flo", "Gil", "Hal", "Ivy", "Jo", "Kit", "Lu",
]

// Opens the page on a game in which Ann, Bo, Cy and so on typed these.
pub fn open_game(messages: [Message], scoring: Scoring = Scoring {}) -> BrowserTab {
  var party = Party()
  for at, message in messages { _ = party.add(names[at], message) }
  open_party(party, scoring: scoring)
}

pub fn open_party(party: Party, scoring: Scoring = Scoring {}) -> BrowserTab {
  tab = open_blank_tab()
  tab.store(:local, "game", json.encode(Game(party, scoring: scoring)))
  tab.visit("/")
  tab
}

pub fn open_guests(messages: [Message]) -> BrowserTab {
  tab = open_game(messages)
  tab.click("Guests")
  tab
}

pub fn saved_game(tab: BrowserTab) -> Game {
  json.decode<Game>(tab.stored(:local, "game") else panic("nothing was saved"))
}

pub fn saved_party(tab: BrowserTab) -> Party { saved_game(tab).evening.latest().party }

pub fn seated(tab: BrowserTab) -> List<Text> { tab.texts(css(".place-card text")) }

// The words on the threads at one seat.
pub fn beads_at(tab: BrowserTab, seat: Int) -> List<Text> {
  tab.texts(css("[data-seat='{seat}'] .bead text"))
}
