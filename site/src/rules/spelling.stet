// Reduces a word to the letters that it's compared by.
import unicode
import ./characters { is_number, is_silent, visible }

pub fn spelling_of(text: Str) -> Text {
  seen = visible(text)
  if seen.is_empty() { return text }

  // In lower case, İ is an i with a second dot.
  lowered = unicode.lower(seen).replace("i\u{307}", "i")
  without_punctuation(unicode.nfc(lowered).replace("’", "'").replace("‘", "'").replace("−", "-"))
}

// Trims both ends, unless that would leave nothing.
pub fn without_punctuation(text: Str) -> Text {
  bare = unicode.trim_where(text, is_silent)
  if bare.is_empty() { return text }
  if not is_number(bare) { return bare }
  sign_and_point(unicode.split_prefix_where(text, is_silent).0) + bare
}

// What a number keeps of the marks before it. Two points are an ellipsis, and two signs a dash.
pub fn sign_and_point(marks: Str) -> Text {
  lead = marks.replace("–", "-")
  point = if lead.ends_with(".") and not lead.ends_with("..") { "." } else { "" }
  sign = if lead.ends_with("-{point}") and not lead.ends_with("--{point}") { "-" } else { "" }
  "{sign}{point}"
}
