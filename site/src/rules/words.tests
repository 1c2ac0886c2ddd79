import ./helpers { common_marks, spellings_of, texts_of }
import ./phrases { phrase }

expect phrase(words_of_message("  Well,\u{a0}it’s \n LATE! ")) == "Well, it’s LATE!"
expect words_of_message(" \t ").is_empty()

// Up to two marks, each of which may have a space before it.
type Marks = List<(u8, Bool)> where it.size <= 2

test "no punctuation or spacing changes the words, and all of it is still shown" (
  before: Marks,
  between: Marks,
  after: Marks,
) {
  all = common_marks.words().list()
  [a, b, c] = [before, between, after].map(chosen => {
    chosen.map(((n, is_spaced)) => "{if is_spaced { " " } else { "" }}{all[n % all.size]}").join("")
  }) else panic("there are three places")

  typed = "{a} wait{b} what{c}"
  expect words_of_message(typed).map(word => word.letters)
    == ["wait".char_list(), "what".char_list()]
  expect phrase(words_of_message(typed)) == typed.trim()
}

test "a word is sounded out without its capitals and punctuation" {
  expect words_of_message("“Knight?”")[0].sounds == "nīt".char_list()
}

test "any text has the words that were typed" (typed: Text) {
  expect phrase(words_of_message(typed)) == unicode.words(typed).join(" ")
}

// This is why `impossible_size` is never reached: no character grows much, or comes to nothing.
test "every character of Unicode makes a word of a few letters and sounds" {
  set_time_limit(120s)
  plane = each(0..=16)
  for code in plane * 0x10000..(plane + 1) * 0x10000 {
    for word in words_of_message("{Char.of(code) else continue}") {
      most_letters = if code is 0x30..=0x39 { "seven".size } else { 3 }
      expect 1 <= word.letters.size <= most_letters and word.sounds.size <= 5
    }
  }
}

test "a small number or a lone & is spelled and sounded as its name, whatever is around it" {
  (figure, name) =
    each(("0", "zero"), ("7", "seven"), ("12", "twelve"), ("40", "forty"), ("&", "and"))
  for (before, after) in [
    ("", ""),
    ("(", ")"),
    ("« ", " »"),
    ("...", "."),
    ("- ", "-"),
    ("\u{200e}", "!"),
  ] {
    typed = "{before}{figure}{after}"
    expect texts_of(typed) == [typed] and spellings_of(typed) == [name]
    expect words_of_message(typed)[0].sounds == words_of_message(name)[0].sounds
  }
}

test "a number with a name of two words has a digit in each" {
  (typed, texts) =
    each(("21", "2|1"), ("« 21 »", "« 2|1 »"), ("\u{200e}2\u{200b}1!", "\u{200e}2|\u{200b}1!"))
  expect words_of_message(typed).map(word => word.own_text).join("|") == texts
    and phrase(words_of_message(typed)) == typed
  expect spellings_of(typed) == ["twenty", "one"] and texts_of(typed) == [typed]
}

expect spellings_of("99-year-old") == ["ninety", "nine", "year", "old"]
expect phrase(words_of_message("a 99-year-old")) == "a 99-year-old"

test "any other figure is spelled as it was typed" {
  for typed in "100 07 00 -5 -20 .5 3.5 7:30 1-2 $5 5% #1 3rd 5's R&D && &c ٥ ２ ² 1\u{20e3}".words() {
    expect spellings_of(typed) == [typed.lower_ascii()]
  }
}

expect spellings_of("COVID-19 rock-&-roll 3,-5")
  == ["covid", "nineteen", "rock", "and", "roll", "three", "-5"]
