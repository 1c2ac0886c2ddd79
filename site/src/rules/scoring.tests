import ./words { words_of_message }

fn bill_for(said: Str, heard: Str) -> Bill { bill(words_of_message(said), words_of_message(heard)) }

expect bill_for("Night,", "night") == Bill {}
expect bill_for("knight", "night") == Bill { letters: 1 }
expect bill_for("bat", "pat") == Bill { letters: 1, sounds: 1 }
expect bill_for("bat", "sat") == Bill { letters: 1, sounds: 2 }
expect bill_for("advance", "a dance") == Bill { letters: 1, sounds: 2, gaps: 1 }
expect bill_for("to get her", "together") == Bill { sounds: 5, gaps: 2 }
expect bill_for("softly!", "") == Bill { strays: 6 }
expect bill_for("", "oh") == Bill { strays: 2 }

test "each count is charged at its own price" {
  scoring = Scoring { letter: 2, sound: 3, gap: 5, stray: 7 }
  expect scoring.cost(words_of_message("advance"), words_of_message("a dance")) == 2 + 2 * 3 + 5
  expect scoring.cost(words_of_message("to get her"), words_of_message("together")) == 5 * 3 + 2 * 5
  expect scoring.cost(words_of_message("oh"), []) == 2 * 7
}
