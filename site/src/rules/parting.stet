// Finds where one word ends and the next begins. Spaces cut a message into pieces. A group is a
// piece along with any punctuation that stands alone beside it. Punctuation inside a group cuts it
// into parts, and each part is shown on one bead.
import unicode
import ./characters { first_of, is_invisible, is_number, is_silent, is_spoken, last_of, visible }
import ./spelling { sign_and_point }

// Punctuation that stands alone, as in "quoi ?", goes with the word before it, or else the first.
pub fn grouped(pieces: [Str]) -> List<List<Str>> {
  claim result.flat_map(group => group) == pieces and result.all(group => group.size > 0)
  claim if pieces.any(is_spoken) {
    every group in result { group.count(is_spoken) == 1 }
  }

  var groups = List<List<Str>>(), group = List<Str>()
  for piece in pieces {
    if is_spoken(piece) and group.any(is_spoken) { groups.push(replace(edit group, [])) }
    group.push(piece)
  }

  if not group.is_empty() { groups.push(group) }
  groups
}

// Cuts "mother-in-law" into "mother-", "in-" and "law".
pub fn parted(group: [Str]) -> List<Text> {
  claim result.size > 0 and result.flat_map(part => part.bytes) == group.join(" ").bytes

  text = group.join(" ")
  var parts = List<Text>(), start = 0
  for at in 0..text.size {
    if text.is_boundary(at) and is_parting(text[..at], text[at..]) {
      parts.push(text[start..at])
      start = at
    }
  }

  parts.push(text[start..])
  parts
}

// Punctuation inside a word parts it, as if a space followed the marks.
fn is_parting(before: Str, after: Str) -> Bool {
  // What can't be seen by itself, such as an accent, stays with the character before it.
  next = first_of(after) else return false
  if is_invisible(next) or unicode.mark_category(next) is not none { return false }

  (left, trail) = unicode.split_suffix_where(before, is_silent)
  (lead, right) = unicode.split_prefix_where(after, is_silent)
  (some(last), some(first)) = (last_of(left), first_of(right)) else return false
  marks = visible(trail + lead)
  is_one_word = match marks.char_list() {
    [] | ['\'' | '’' | '‘' | '.'] => true
    [_] => unicode.is_digit(last) and unicode.is_digit(first)
    else => false
  }

  // The cut comes just before any marks that the next word keeps.
  not is_one_word and visible(lead).char_count() == marks_kept_by(right, marks)
}

// How many of the `marks` between two words go with the second, `word`. Only a number keeps any:
// its sign and its point, as in "3,-5".
fn marks_kept_by(word: Str, marks: Str) -> Int {
  if not is_number(word) { return 0 }

  // A full stop and then a hyphen go with the word before them, as in "COVID-19" and
  // "9 a.m.-5".
  rest = marks.replace("–", "-").trim_prefix(".").trim_prefix("-")

  // What's left of a dash or an ellipsis, as in "5--6", can look like a sign or a point. So a mark
  // is only kept if it's also one in the whole run.
  min(sign_and_point(rest).size, sign_and_point(marks).size)
}
