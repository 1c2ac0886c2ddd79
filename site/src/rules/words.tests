expect phrase(words_of("  Well,\u{a0}it’s \n LATE! ")) == "Well, it’s LATE!"
expect words_of(" \t ").is_empty()

test "a spelling leaves out capitals and the punctuation around a word" {
  (typed, spelling) = each(
    ("“Hello!”", "hello"),
    ("We’re", "we're"),
    ("3.5", "3.5"),
    ("$5", "$5"),
    ("...", "..."),
    ("cafe\u{301}", "café"),
    ("🐙", "🐙"),
  )
  expect words_of(typed).map(word => word.letters) == [spelling.char_list()]
}

test "any text has the words that were typed" (typed: Text) {
  expect phrase(words_of(typed)) == unicode.words(typed).join(" ")
}
