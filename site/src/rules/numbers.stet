// Nobody can whisper a figure, so a small number counts as its name.

const ones: List<Text> = [
  "zero", "one", "two", "three", "four", "five", "six", "seven", "eight", "nine",
]

const teens: List<Text> = [
  "ten", "eleven", "twelve", "thirteen", "fourteen", "fifteen", "sixteen", "seventeen", "eighteen",
  "nineteen",
]

// These begin at twenty.
const tens: List<Text> = [
  "twenty", "thirty", "forty", "fifty", "sixty", "seventy", "eighty", "ninety",
]

// The one or two words that are said for `spelling`, which is a word without its capitals or the
// punctuation around it.
pub fn said_aloud(spelling: Str) -> List<Text> {
  match spelling.bytes {
    ['&'] => ["and"]
    [last] if last.is_digit() => [ones[last - '0']]
    ['1', last] if last.is_digit() => [teens[last - '0']]
    [first, '0'] if first is '2'..='9' => [tens[first - '2']]
    [first, last] if first is '2'..='9' and last.is_digit() => [tens[first - '2'], ones[last - '0']]
    else => [spelling]
  }
}
