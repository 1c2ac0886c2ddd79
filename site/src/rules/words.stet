// Turns what a guest typed into words that can be compared.
import unicode
import ./numbers { said_aloud }
import ./sounds { Sound, sounds_of }

// `text` is exactly what was typed. `letters` leaves out capitals, invisible characters and the
// punctuation around the word, since nobody can whisper those, and it spells out a small number. A
// word `runs_on` if the next was typed with no space between them, as "ice-" does in "ice-cream".
pub data Word { text: Text, runs_on: Bool, letters: Letters, sounds: Sounds, part: Part }

// "21" is two words, as "twenty-one" is. Each has one of the digits as its text, and knows the
// whole figure, since that's what a bead shows.
pub type Part = whole | tens(figure: Text) | units(figure: Text)

pub fn Word.as_typed(self) -> Text {
  match @part {
    :whole => @text
    :tens(figure) | :units(figure) => figure
  }
}

pub fn Word.in_sentence(self) -> Text {
  claim result.bytes == written_out([self])

  if @runs_on { @text } else { "{@text} " }
}

// A message of 140 characters has nowhere near this many words, letters or sounds. `unicode`
// doesn't claim enough to prove that, so it's checked here. It's what keeps every cost from
// overflowing.
pub const longest_run = 1_000_000

pub type Words = List<Word> where it.size <= longest_run
type Letters = List<Char> where 0 < it.size <= longest_run
type Sounds = List<Sound> where it.size <= longest_run

pub fn impossible_size() -> never { panic("no message has so many parts, or an empty word") }

pub fn words_of(typed: Str) -> Words {
  claim are_words_of(result, typed)
  claim are_said_as(result, aloud(typed))

  groups = grouped(unicode.words(typed))
  var words = List<Word>()
  for at, group in groups {
    invariant written_out(words) == spaced_out(groups[..at].flat_map(it => it))
    invariant on_beads(words) == groups[..at].flat_map(it => parted(it))
    invariant are_said_as(words, groups[..at].flat_map(it => group_aloud(it)))

    words.append(words_in(group))
  }

  Words.of(words) else impossible_size()
}

// These are the words that were typed: all of them, in order, and character for character.
pub spec fn are_words_of(words: [Word], typed: Str) -> Bool {
  pieces = unicode.words(typed)
  written_out(words) == spaced_out(pieces)
    and on_beads(words) == grouped(pieces).flat_map(group => parted(group))
}

// The spellings of what was typed, with each small number and lone "&" as it's said.
pub spec fn aloud(typed: Str) -> [Text] {
  grouped(unicode.words(typed)).flat_map(group => group_aloud(group))
}

spec fn group_aloud(group: [Str]) -> [Text] {
  parted(group).flat_map(part => said_aloud(spelling_of(part)))
}

// The words have just the letters and sounds of these spellings.
pub spec fn are_said_as(words: [Word], spellings: [Text]) -> Bool {
  words.map(word => word.letters) == spellings.map(it => it.char_list())
    and words.map(word => word.sounds) == spellings.map(it => sounds_of(it))
}

spec fn on_beads(words: [Word]) -> [Text] {
  words.flat_map(word => match word.part {
    :whole => [word.text]
    :tens(figure) => [figure]
    :units(_) => []
  })
}

spec fn written_out(words: [Word]) -> [u8] {
  words.flat_map(word => if word.runs_on { word.text.bytes } else { word.text.bytes + [' '] })
}

spec fn spaced_out(pieces: [Str]) -> [u8] { pieces.flat_map(piece => piece.bytes + [' ']) }

proof fn join_spaces_out(pieces: [Str]) {
  require pieces.size > 0
  claim pieces.join(" ").bytes + [' '] == spaced_out(pieces)

  if pieces.size > 1 { join_spaces_out(pieces[..pieces.size - 1]) }
}

// Punctuation that stands alone, as in "quoi ?", goes with the word before it, or else the first.
fn grouped(pieces: [Str]) -> List<List<Str>> {
  claim result.flat_map(group => group) == pieces and result.all(group => group.size > 0)
  claim if pieces.any(is_spoken) {
    every group in result { group.count(is_spoken) == 1 }
  }

  var groups = List<List<Str>>(), group = List<Str>()
  for piece in pieces {
    if is_spoken(piece) and group.any(is_spoken) { groups.push(replace(edit group, [])) }
    group.push(piece)
  }

  if not group.is_empty() { groups.push(group) }
  groups
}

fn is_spoken(piece: Str) -> Bool { not piece.char_list().all(is_silent) }

fn is_silent(letter: Char) -> Bool {
  is_punctuation(letter) or is_invisible(letter) or letter == ' '
}

fn words_in(group: [Str]) -> List<Word> {
  proved require group.size > 0
  claim on_beads(result) == parted(group)
  claim written_out(result) == spaced_out(group)
  claim are_said_as(result, group_aloud(group))

  parts = parted(group)
  var words = List<Word>()
  for at, part in parts {
    invariant on_beads(words) == parts[..at]
    invariant are_said_as(words, parts[..at].flat_map(it => said_aloud(spelling_of(it))))

    // Only the last part has a space after it.
    invariant written_out(words)
      == parts[..at].flat_map(it => it.bytes) + (if at < parts.size { "" } else { " " }).bytes

    words.append(words_from(part, runs_on: at < parts.size - 1))
  }

  proof join_spaces_out(group)
  words
}

// Cuts "mother-in-law" into "mother-", "in-" and "law".
fn parted(group: [Str]) -> List<Text> {
  claim result.size > 0 and result.flat_map(part => part.bytes) == group.join(" ").bytes

  text = group.join(" ")
  var parts = List<Text>(), start = 0
  for at in 0..text.size {
    if text.is_boundary(at) and is_parting(text[..at], text[at..]) {
      parts.push(text[start..at])
      start = at
    }
  }

  parts.push(text[start..])
  parts
}

// Punctuation inside a word parts it, as if a space followed the marks.
fn is_parting(before: Str, after: Str) -> Bool {
  // What can't be seen by itself, such as an accent, stays with the character before it.
  next = first_of(after) else return false
  if is_invisible(next) or unicode.mark_category(next) is not none { return false }

  (left, trail) = unicode.split_suffix_where(before, is_silent)
  (lead, right) = unicode.split_prefix_where(after, is_silent)
  (some(last), some(first)) = (last_of(left), first_of(right)) else return false
  marks = visible(trail + lead)
  is_one_word = match marks.char_list() {
    [] | ['\'' | '’' | '‘' | '.'] => true
    [_] => unicode.is_digit(last) and unicode.is_digit(first)
    else => false
  }

  not is_one_word and visible(lead).char_count() == marks_kept_by(right, marks)
}

// A number keeps its sign and point, as in "3,-5", but "COVID-19" and "9 a.m.-5" have hyphens.
fn marks_kept_by(word: Str, marks: Str) -> Int {
  if not is_number(word) { return 0 }
  past_a_hyphen = marks.replace("–", "-").trim_prefix(".").trim_prefix("-")
  min(sign_and_point(marks).size, sign_and_point(past_a_hyphen).size)
}

fn first_of(take text: Str) -> Char? { text.next_char() }

fn last_of(take text: Str) -> Char? { text.next_back() }

fn words_from(text: Str, runs_on: Bool) -> List<Word> {
  claim on_beads(result) == [Text(text)]
  claim are_said_as(result, said_aloud(spelling_of(text)))
  claim written_out(result) == text.bytes + (if runs_on { "" } else { " " }).bytes

  names = said_aloud(spelling_of(text))
  [tens, units] = names else return [word_from(text, runs_on, names[0], :whole)]
  first_digit = text.first_bytes(unicode.split_prefix_where(text, is_silent).0.size + 1)
  [
    word_from(first_digit, true, tens, :tens(text)),
    word_from(text[first_digit.size..], runs_on, units, :units(text)),
  ]
}

fn word_from(text: Str, runs_on: Bool, spelling: Str, part: Part) -> Word {
  claim result.text == text and result.runs_on == runs_on and result.part == part

  Word {
    text,
    runs_on,
    letters: Letters.of(spelling.char_list()) else impossible_size(),
    sounds: Sounds.of(sounds_of(spelling)) else impossible_size(),
    part,
  }
}

fn visible(text: Str) -> Text {
  var seen = ""
  for letter in text.chars {
    if not is_invisible(letter) { seen.push_char(letter) }
  }

  seen
}

fn spelling_of(text: Str) -> Text {
  seen = visible(text)
  if seen.is_empty() { return text }

  // In lower case, İ is an i with a second dot.
  lowered = unicode.lower(seen).replace("i\u{307}", "i")
  without_punctuation(unicode.nfc(lowered).replace("’", "'").replace("‘", "'").replace("−", "-"))
}

// Keyboards and pastes slip these in. Tags are kept, since they tell one flag from another.
fn is_invisible(letter: Char) -> Bool {
  unicode.is_default_ignorable(letter) and letter is not '\u{e0020}'..='\u{e007f}'
}

pub fn has_words(typed: Str) -> Bool {
  typed.char_list().any(letter => not letter.is_space() and not is_invisible(letter))
}

// Trims both ends, unless that would leave nothing.
fn without_punctuation(text: Str) -> Text {
  bare = unicode.trim_where(text, is_silent)
  if bare.is_empty() { return text }
  if not is_number(bare) { return bare }
  sign_and_point(unicode.split_prefix_where(text, is_silent).0) + bare
}

// What a number keeps of the marks before it. Two points are an ellipsis, and two signs a dash.
fn sign_and_point(marks: Str) -> Text {
  lead = marks.replace("–", "-")
  point = if lead.ends_with(".") and not lead.ends_with("..") { "." } else { "" }
  sign = if lead.ends_with("-{point}") and not lead.ends_with("--{point}") { "-" } else { "" }
  "{sign}{point}"
}

// It begins with a digit of any script, or with a currency's sign.
fn is_number(word: Str) -> Bool {
  first_of(word) is some(first) and unicode.category(first).label is "Nd" | "No" | "Sc"
}

// The punctuation of every script, apart from the marks that are read aloud, as in "5%".
fn is_punctuation(mark: Char) -> Bool {
  unicode.category(mark).label.starts_with("P")
    and mark is not '#' | '%' | '&' | '@' | '§' | '‰' | '٪' | '％'
}

// Unicode calls these marks punctuation, but the selector after each makes it an emoji.
const emoji_marks: List<Text> = ["‼\u{fe0f}", "⁉\u{fe0f}", "〰\u{fe0f}", "〽\u{fe0f}"]

// Such as "???", which people type when they caught nothing.
pub fn Word.is_only_punctuation(self) -> Bool {
  not is_spoken(@text) and not emoji_marks.any(emoji => @text.contains(emoji))
}

pub fn phrase(words: [Word]) -> Text {
  words.map(word => word.in_sentence()).join("").trim_suffix(" ")
}

// One side of a change. If that has only half of a figure, it says which, as in "21 (one)".
pub fn quoted(words: [Word]) -> Text {
  last = words.last() else return ""
  shown = words[..words.size - 1].filter(word => word.part is not :tens(_)) + [last]
  typed = without_punctuation(phrase(shown.map(word => Word { ..word, text: word.as_typed() })))
  if words[0].part is not :units(_) and last.part is not :tens(_) { return typed }
  "{typed} ({words.map(word => Text.from_chars(word.letters)).join(" ")})"
}
