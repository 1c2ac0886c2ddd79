import ./helpers { characters_where }

test "just eight of Unicode's marks are read aloud, and the full-width ＆, ＃ and ＠ aren't among them" {
  spoken =
    characters_where(it => unicode.category(it).label.starts_with("P") and not is_punctuation(it))
  expect Text.from_chars(spoken) == "#%&@§٪‰％"
}

test "no letter or digit of any script is taken for punctuation" (letter: Char) {
  expect not (unicode.is_word_char(letter) and is_punctuation(letter))
}

test "any one character that can be seen makes a message" (letter: Char) {
  if unicode.is_default_ignorable(letter) { return }
  expect has_words("\u{200b} {letter}\n") == not unicode.words("{letter}").is_empty()
}
