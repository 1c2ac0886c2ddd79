// Finished games, to show what the page does before anyone has played.
import ./party { Message, Name, Party }

pub table Sample | title: Str {
  dispatch       | "Orders from the front"
  beach          | "Wreck a nice beach"
  shopping       | "The shopping list"
}

pub fn Sample.party(self) -> Party {
  Party.seating(@lines()) else panic("a sample has too many guests")
}

fn Sample.lines(self) -> List<(Name, Message)> {
  match self {
    :dispatch => [
      ("Ada", "Send reinforcements, we are going to advance at dawn"),
      ("Ben", "Send reinforcements, we are going to a dance at dawn"),
      ("Cleo", "Send reinforcements, we are going to a dance at dawn"),
      ("Dev", "Send rain for mints, we are going to a dance"),
      ("Esme", "Send three and fourpence, we're going to a dance"),
      ("Finn", "Ten green porpoises were going to France"),
      ("Gus", "Ten green tortoises were rowing to France"),
      ("Hana", "Ten keen tortoises were rowing to France, slowly"),
    ]
    :beach => [
      ("Ines", "It is hard to recognize speech"),
      ("Jon", "It's hard to wreck a nice beach"),
      ("Kofi", "It's hard to pick a nice peach"),
      ("Lena", "Richard took a nice peach"),
      ("Milo", "Richard cooked an ice cold pizza"),
    ]
    :shopping => [
      ("Nia", "Buy four candles and some ice cream"),
      ("Omar", "Buy fork handles and some ice cream"),
      ("Pia", "Buy fork handles and sunscreen"),
      ("Quinn", "By fork handles and sunscreen"),
      ("Rosa", "Five pork sandals and one screen"),
      ("Sam", "Five poor vandals and one very loud scream"),
    ]
  }
}

expect Sample.all.all(sample => sample.party().guests.size >= 5)
