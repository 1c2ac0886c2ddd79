expect phrase(words_of("  Well,\u{a0}it’s \n LATE! ")) == "Well, it’s LATE!"
expect words_of(" \t ").is_empty()

test "a spelling leaves out capitals and the punctuation around a word" {
  (typed, spelling) = each(
    ("“Hello!”", "hello"),
    ("We’re", "we're"),
    ("3.5", "3.5"),
    ("$5", "$5"),
    ("...", "..."),
    (":-)", ":-)"),
    ("(-5)", "-5"),
    ("(5-5)", "5-5"),
    ("-known-", "known"),
    ("Hawai‘i", "hawai'i"),
    ("ÉCOLE", "école"),
    ("ΟΔΟΣ!", "οδος"),
    ("cafe\u{301}", "café"),
    ("🐙", "🐙"),
  )
  expect words_of(typed).map(word => word.letters) == [spelling.char_list()]
}

const marks = """
  . , ; : ! ? ¡ ¿ … ‽ " ' “ ” „ ‘ ’ ‚ « » ‹ › ( ) [ ] \{ } - – — _ * / 。 、 ， ！ ？ 「 」 ؟ ، ।
  """

test "each mark is free before and after a word, and counts inside a number or alone" {
  for mark in marks.words() {
    for typed in ["{mark}what", "what{mark}", "{mark}{mark}What{mark}!"] {
      expect spelling_of(typed) == "what"
    }

    expect words_of("12{mark}34").map(word => word.letters.size) == [5]
    expect spelling_of(mark).char_count() == 1
  }
}

// Up to two marks, each of which may have a space before it.
type Marks = List<(u8, Bool)> where it.size <= 2

test "no punctuation or spacing changes the words, and all of it is still shown" (
  before: Marks,
  between: Marks,
  after: Marks,
) {
  all = marks.words().list()
  [a, b, c] = [before, between, after].map(chosen => {
    chosen.map(((n, is_spaced)) => "{if is_spaced { " " } else { "" }}{all[n % all.size]}").join("")
  }) else panic("there are three places")

  typed = "{a} wait{b} what{c}"
  expect words_of(typed).map(word => word.letters) == ["wait".char_list(), "what".char_list()]
  expect phrase(words_of(typed)) == typed.trim()
}

test "a mark that's read aloud is part of its word" {
  for mark in "# % & @ § ‰ ٪ ％ $ € + °".words() {
    expect spelling_of("({mark}5{mark})") == "{mark}5{mark}"
  }
}

test "just eight of Unicode's marks are read aloud, and the full-width ＆, ＃ and ＠ aren't among them" {
  spoken =
    characters_where(it => unicode.category(it).label.starts_with("P") and not is_punctuation(it))
  expect Text.from_chars(spoken) == "#%&@§٪‰％"
}

test "a number keeps its sign and its point, and nothing else that's before it" {
  (sign, spelled) = each(("", ""), ("-", "-"), ("–", "-"), ("−", "-"))
  number = each("5", "0.5", ".5", "$5", "€.50", "٥", "½")
  for before in ["", "(", "“", "...", "- ", ". ", "—"] {
    if before == "..." and sign == "" and number == ".5" { continue }  // That's just four dots.
    expect spelling_of("{before}{sign}{number}.") == "{spelled}{number}"
  }
}

expect spelling_of("--5") == "5" and spelling_of(".com") == "com"

test "no letter or digit of any script is taken for punctuation" (letter: Char) {
  expect not (unicode.is_word_char(letter) and is_punctuation(letter))
}

test "a word is sounded out without its capitals and punctuation" {
  expect words_of("“Knight?”")[0].sounds == "nīt".char_list()
}

test "words are parted by every kind of space, and after the marks inside them" {
  for space in [" ", "\t", "\n", "\r\n", "\u{a0}", "\u{2009}", "\u{3000}"] {
    typed = ["", "Well,then", "—", "", "it’s-a", "猫が好き", ""].join(space)
    expect texts_of(typed) == ["Well,", "then —", "it’s-", "a", "猫が好き"]
  }
}

test "any text has the words that were typed" (typed: Text) {
  expect phrase(words_of(typed)) == unicode.words(typed).join(" ")
}

// This is why `impossible_size` is never reached: no character grows much, or comes to nothing.
test "every character of Unicode makes a word of a few letters and sounds" {
  set_time_limit(120s)
  plane = each(0..=16)
  for code in plane * 0x10000..(plane + 1) * 0x10000 {
    for word in words_of("{Char.of(code) else continue}") {
      most_letters = if code is 0x30..=0x39 { "seven".size } else { 3 }
      expect 1 <= word.letters.size <= most_letters and word.sounds.size <= 5
    }
  }
}

fn characters_where(is_wanted: fn(Char) -> Bool) -> List<Char> {
  List.filled_by(0x110000, code => code).filter_map(code => Char.of(code)).filter(is_wanted)
}

fn texts_of(typed: Str) -> List<Text> {
  words_of(typed).filter(word => word.part is not :units(_)).map(word => word.as_typed())
}

fn spellings_of(typed: Str) -> List<Text> {
  words_of(typed).map(word => Text.from_chars(word.letters))
}

test "every mark of Unicode parts a word and is free, but for the three exceptions" {
  for mark in characters_where(is_punctuation) {
    for (left, right) in [("a", "b"), ("猫", "я"), ("a", "2"), ("1", "b"), ("1", "2"), ("٥", "٦")] {
      is_in_number = (left + right).char_list().all(unicode.is_digit)
      for run in ["{mark}", "{mark}{mark}", "{mark}\u{200b}", "\u{200e}{mark}", "'{mark}'"] {
        typed = "{left}{run}{right}"
        is_alone = run.char_list().count(is_punctuation) == 1
        if is_alone and (is_in_number or mark is '\'' | '’' | '‘' | '.') {
          expect texts_of(typed) == [typed]
        } else {
          expect texts_of(typed) == ["{left}{run}", right]
          expect spellings_of(typed)
            == [left, right].map(it => it.replace("1", "one").replace("2", "two"))
        }
      }
    }
  }
}

expect spellings_of("-well-known-") == ["well", "known"]

test texts_of {
  "« ice-cream »"      => ["« ice-", "cream »"]
  "R&D/50%off"         => ["R&D/", "50%off"]
  "rock'n'roll"        => ["rock'n'roll"]
  "1*\u{fe0f}\u{20e3}" => ["1*\u{fe0f}\u{20e3}"]
  "-.5 (-$5)"          => ["-.5", "(-$5)"]
  "3,-5"               => ["3,", "-5"]
  "low:\u{200e}–.5"    => ["low:\u{200e}", "–.5"]
  "0-.5"               => ["0-", ".5"]
  "$5–$6"              => ["$5–", "$6"]
  "a.m.-5"             => ["a.m.-", "5"]
  "4...5--6"           => ["4...", "5--", "6"]
}

test "a small number or a lone & is spelled and sounded as its name, whatever is around it" {
  (figure, name) =
    each(("0", "zero"), ("7", "seven"), ("12", "twelve"), ("40", "forty"), ("&", "and"))
  for (before, after) in [
    ("", ""),
    ("(", ")"),
    ("« ", " »"),
    ("...", "."),
    ("- ", "-"),
    ("\u{200e}", "!"),
  ] {
    typed = "{before}{figure}{after}"
    expect texts_of(typed) == [typed] and spellings_of(typed) == [name]
    expect words_of(typed)[0].sounds == words_of(name)[0].sounds
  }
}

test "a number with a name of two words has a digit in each" {
  (typed, texts) =
    each(("21", "2|1"), ("« 21 »", "« 2|1 »"), ("\u{200e}2\u{200b}1!", "\u{200e}2|\u{200b}1!"))
  expect words_of(typed).map(word => word.text).join("|") == texts
    and phrase(words_of(typed)) == typed
  expect spellings_of(typed) == ["twenty", "one"] and texts_of(typed) == [typed]
}

expect spellings_of("99-year-old") == ["ninety", "nine", "year", "old"]
expect phrase(words_of("a 99-year-old")) == "a 99-year-old"

test "any other figure is spelled as it was typed" {
  for typed in "100 07 00 -5 -20 .5 3.5 7:30 1-2 $5 5% #1 3rd 5's R&D && &c ٥ ２ ² 1\u{20e3}".words() {
    expect spellings_of(typed) == [typed.lower_ascii()]
  }
}

expect spellings_of("COVID-19 rock-&-roll 3,-5")
  == ["covid", "nineteen", "rock", "and", "roll", "three", "-5"]

expect words_of("we're in the U.S.A. at 7:30 with 1,000 cats").size == 9

type Keys = List<u8> where it.size <= 12

test "however words, numbers and marks run together, just what was typed is shown" (keys: Keys) {
  keyboard = "aé猫5$-.,'( \u{200b}\u{301}".char_list()
  typed = Text.from_chars(keys.map(key => keyboard[key % keyboard.size]))
  expect texts_of(typed).join("").replace(" ", "") == typed.replace(" ", "")
  expect phrase(words_of(typed)) == typed.words().list().join(" ")

  // A space where a word is parted would have made no difference.
  expect texts_of(texts_of(typed).join(" ")) == texts_of(typed)
}

test "every capital of Unicode is free" {
  for capital in characters_where(it => unicode.lower_char(it) != it) {
    expect spelling_of("{capital}a") == spelling_of("{unicode.lower_char(capital)}a")
  }
}

test "every invisible character is free, wherever it is in a word" {
  for unseen in characters_where(unicode.is_default_ignorable) {
    // Tags aren't seen themselves, but they tell one flag from another.
    is_tag = unseen is '\u{e0020}'..='\u{e007f}'
    for typed in ["{unseen}(what)", "wh{unseen}at", "what{unseen}!", "what!{unseen}"] {
      expect (spelling_of(typed) == "what") == not is_tag
    }

    expect (words_of("what {unseen}").size == 2) == is_tag
    expect has_words(" {unseen} ") == is_tag
  }
}

test "any one character that can be seen makes a message" (letter: Char) {
  if unicode.is_default_ignorable(letter) { return }
  expect has_words("\u{200b} {letter}\n") == not unicode.words("{letter}").is_empty()
}
