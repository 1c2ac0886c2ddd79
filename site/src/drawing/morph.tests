import /site/src/rules/helpers { seats_for }
import /site/src/rules/party { Message }
import /site/src/rules/phrases { phrase }
import ./dye { dye }

fn pieces_between(said: Message, heard: Message) -> List<Piece> {
  seats = seats_for([said, heard])
  [before, after] = dye(seats) else return []
  morph(seats[1].changes, before, after)
}

expect pieces_between("advance", "a dance").map(piece => "{piece.motion.name} '{piece.text}'")
  == ["stays 'a'", "arrives ' '", "stays 'd'", "leaves 'v'", "stays 'ance '"]

fn spelled_without(pieces: [Piece], motion: Motion) -> Text {
  pieces.filter(piece => piece.motion != motion).map(piece => piece.text).join("")
}

test "a morph begins as what was said, and ends as what was heard" (said: Message, heard: Message) {
  [first, second] = seats_for([said, heard]) else return
  pieces = pieces_between(said, heard)
  expect spelled_without(pieces, :arrives) == "{phrase(first.words)} "
  expect spelled_without(pieces, :leaves) == "{phrase(second.words)} "
}

test "a figure of two words morphs whole, into its name or another figure and back" {
  forms: List<Message> = ["(21) cats", "twenty-one cats", "22 cats", "20 cats", "cats"]
  (said, heard) = (each(forms), each(forms))
  pieces = pieces_between(said, heard)
  expect spelled_without(pieces, :arrives) == "{said} "
    and spelled_without(pieces, :leaves) == "{heard} "
}
