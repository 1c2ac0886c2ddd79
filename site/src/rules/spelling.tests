import ./characters { has_words }
import ./helpers { characters_where, common_marks }
import ./words { words_of_message }

test "a spelling leaves out capitals and the punctuation around a word" {
  (typed, spelling) = each(
    ("“Hello!”", "hello"),
    ("We’re", "we're"),
    ("3.5", "3.5"),
    ("$5", "$5"),
    ("...", "..."),
    (":-)", ":-)"),
    ("(-5)", "-5"),
    ("(5-5)", "5-5"),
    ("-known-", "known"),
    ("Hawai‘i", "hawai'i"),
    ("ÉCOLE", "école"),
    ("ΟΔΟΣ!", "οδος"),
    ("cafe\u{301}", "café"),
    ("🐙", "🐙"),
  )
  expect words_of_message(typed).map(word => word.letters) == [spelling.char_list()]
}

test "each mark is free before and after a word, and counts inside a number or alone" {
  for mark in common_marks.words() {
    for typed in ["{mark}what", "what{mark}", "{mark}{mark}What{mark}!"] {
      expect spelling_of(typed) == "what"
    }

    expect words_of_message("12{mark}34").map(word => word.letters.size) == [5]
    expect spelling_of(mark).char_count() == 1
  }
}

test "a mark that's read aloud is part of its word" {
  for mark in "# % & @ § ‰ ٪ ％ $ € + °".words() {
    expect spelling_of("({mark}5{mark})") == "{mark}5{mark}"
  }
}

test "a number keeps its sign and its point, and nothing else that's before it" {
  (sign, spelled) = each(("", ""), ("-", "-"), ("–", "-"), ("−", "-"))
  number = each("5", "0.5", ".5", "$5", "€.50", "٥", "½")
  for before in ["", "(", "“", "...", "- ", ". ", "—"] {
    if before == "..." and sign == "" and number == ".5" { continue }  // That's just four dots.
    expect spelling_of("{before}{sign}{number}.") == "{spelled}{number}"
  }
}

expect spelling_of("--5") == "5" and spelling_of(".com") == "com"

test "every capital of Unicode is free" {
  for capital in characters_where(it => unicode.lower_char(it) != it) {
    expect spelling_of("{capital}a") == spelling_of("{unicode.lower_char(capital)}a")
  }
}

test "every invisible character is free, wherever it is in a word" {
  for unseen in characters_where(unicode.is_default_ignorable) {
    // Tags aren't seen themselves, but they tell one flag from another.
    is_tag = unseen is '\u{e0020}'..='\u{e007f}'
    for typed in ["{unseen}(what)", "wh{unseen}at", "what{unseen}!", "what!{unseen}"] {
      expect (spelling_of(typed) == "what") == not is_tag
    }

    expect (words_of_message("what {unseen}").size == 2) == is_tag
    expect has_words(" {unseen} ") == is_tag
  }
}
