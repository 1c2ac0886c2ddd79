import ./characters { is_punctuation }
import ./helpers { characters_where, spellings_of, texts_of }
import ./phrases { phrase }
import ./words { words_of_message }

test "words are parted by every kind of space, and after the marks inside them" {
  for space in [" ", "\t", "\n", "\r\n", "\u{a0}", "\u{2009}", "\u{3000}"] {
    typed = ["", "Well,then", "—", "", "it’s-a", "猫が好き", ""].join(space)
    expect texts_of(typed) == ["Well,", "then —", "it’s-", "a", "猫が好き"]
  }
}

test "every mark of Unicode parts a word and is free, but for the three exceptions" {
  for mark in characters_where(is_punctuation) {
    for (left, right) in [("a", "b"), ("猫", "я"), ("a", "2"), ("1", "b"), ("1", "2"), ("٥", "٦")] {
      is_in_number = (left + right).char_list().all(unicode.is_digit)
      for run in ["{mark}", "{mark}{mark}", "{mark}\u{200b}", "\u{200e}{mark}", "'{mark}'"] {
        typed = "{left}{run}{right}"
        is_alone = run.char_list().count(is_punctuation) == 1
        if is_alone and (is_in_number or mark is '\'' | '’' | '‘' | '.') {
          expect texts_of(typed) == [typed]
        } else {
          expect texts_of(typed) == ["{left}{run}", right]
          expect spellings_of(typed)
            == [left, right].map(it => it.replace("1", "one").replace("2", "two"))
        }
      }
    }
  }
}

expect spellings_of("-well-known-") == ["well", "known"]

test texts_of {
  "« ice-cream »"      => ["« ice-", "cream »"]
  "R&D/50%off"         => ["R&D/", "50%off"]
  "rock'n'roll"        => ["rock'n'roll"]
  "1*\u{fe0f}\u{20e3}" => ["1*\u{fe0f}\u{20e3}"]
  "-.5 (-$5)"          => ["-.5", "(-$5)"]
  "3,-5"               => ["3,", "-5"]
  "low:\u{200e}–.5"    => ["low:\u{200e}", "–.5"]
  "0-.5"               => ["0-", ".5"]
  "$5–$6"              => ["$5–", "$6"]
  "a.m.-5"             => ["a.m.-", "5"]
  "4...5--6"           => ["4...", "5--", "6"]
}

expect words_of_message("we're in the U.S.A. at 7:30 with 1,000 cats").size == 9

type Keys = List<u8> where it.size <= 12

test "however words, numbers and marks run together, just what was typed is shown" (keys: Keys) {
  keyboard = "aé猫5$-.,'( \u{200b}\u{301}".char_list()
  typed = Text.from_chars(keys.map(key => keyboard[key % keyboard.size]))
  expect texts_of(typed).join("").replace(" ", "") == typed.replace(" ", "")
  expect phrase(words_of_message(typed)) == typed.words().list().join(" ")

  // A space where a word is parted would have made no difference.
  expect texts_of(texts_of(typed).join(" ")) == texts_of(typed)
}
