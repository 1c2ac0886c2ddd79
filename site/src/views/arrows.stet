// Phrases or names in order, with an arrow from each to the next.

// The note follows the text, as in "Cy (sat out)".
pub data Stop { text: Text, note: Text = "" }

pub view Arrows(stops: List<Stop>) {
  for at, stop in stops key at {
    if at > 0 { " " <span class="arrow">"→"</span> " " }
    <span class="stop">{stop.text}</span>
    {stop.note}
  }
}
