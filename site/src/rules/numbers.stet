// Nobody can whisper a figure, so a small number counts as its name.

const ones: List<Text> = [
  "zero", "one", "two", "three", "four", "five", "six", "seven", "eight", "nine",
]

const teens: List<Text> = [
  "ten", "eleven", "twelve", "thirteen", "fourteen", "fifteen", "sixteen", "seventeen", "eighteen",
  "nineteen",
]

// These begin at twenty.
const tens: List<Text> = [
  "twenty", "thirty", "forty", "fifty", "sixty", "seventy", "eighty", "ninety",
]

// The one or two words that are said for `spelling`, which is a word without its capitals or the
// punctuation around it.
pub fn said_aloud(spelling: Str) -> List<Text> {
  claim 1 <= result.size <= 2
  claim if spelling == "&" { result == ["and"] }
  claim every number in 0..=99 {
    if spelling == "{number}" { result == name_of(number) }
  }

  claim if not is_figure(spelling) { result == [Text(spelling)] }

  match spelling.bytes {
    ['&'] => ["and"]
    [last] if last.is_digit() => [ones[last - '0']]
    ['1', last] if last.is_digit() => [teens[last - '0']]
    [first, '0'] if first is '2'..='9' => [tens[first - '2']]
    [first, last] if first is '2'..='9' and last.is_digit() => [tens[first - '2'], ones[last - '0']]
    else => [spelling]
  }
}

// A lone "&", one of the digits 0 to 9, or two that don't begin with 0.
pub spec fn is_figure(spelling: Str) -> Bool {
  is_number = spelling.bytes.all(byte => byte is '0'..='9')
    and (spelling.size == 1 or (spelling.size == 2 and spelling[0] != '0'))
  is_number or spelling == "&"
}

// This goes by the number's value, where the code goes by its digits.
pub spec fn name_of(number: Int) -> [Text] {
  require 0 <= number <= 99

  if number < 10 { return [ones[number]] }
  if number < 20 { return [teens[number - 10]] }
  [tens[number / 10 - 2]] + (if number % 10 == 0 { [] } else { [ones[number % 10]] })
}

// So a guest who types a number's name is taken to have said just what its figure says.
pub proof fn a_name_is_said_as_it_is_written(number: Int) {
  require 0 <= number <= 99
  claim name_of(number).flat_map(name => said_aloud(name)) == said_aloud("{number}")
  claim said_aloud("and") == said_aloud("&")
}
