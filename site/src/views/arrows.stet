// Phrases or names in order, with an arrow from each to the next.

// The note follows the text, as in "Cy (sat out)".
pub data Stop { text: Text, note: Text = "" }

// The line runs from left to right, as its arrows do. Each text is isolated, so it reads in its own
// direction, and two in Hebrew or Arabic don't change places.
pub view Arrows(stops: List<Stop>) {
  for at, stop in stops key at {
    if at > 0 { " " <span class="arrow">"→"</span> " " }
    <bdi class="stop">{without_isolates(stop.text)}</bdi>
    {stop.note}
  }
}

// A paste can bring along Unicode's own invisible marks for that, which would end the isolation in
// the wrong place if they're unmatched.
fn without_isolates(text: Str) -> Text {
  Text.from_chars(text.char_list().filter(it => it is not '\u{2066}'..='\u{2069}'))
}
