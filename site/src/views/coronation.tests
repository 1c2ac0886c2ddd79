import test_tabs { BrowserTab, css, wait }
import /site/src/helpers {
  check_plate, evening_from, largest_evening, open_evening, open_saved, press, take_turn,
  three_rounds, type_turn,
}
import /site/src/rules/party { Name, Party }
import /site/src/state/game { Game }

with test_tabs

fn finale(tab: BrowserTab) -> Text {
  tab.set_reduced_motion(true)
  tab.click("Play")
  wait(3m)
  tab.texts(css(".coronation p")).join(": ")
}

test "the latest round's finale names the leader beneath the crown" {
  (rounds, said) = each(
    (three_rounds[..2].list(), "Cy: most inventive listener: cat → dog: Cy leads the evening"),
    (three_rounds, "Ann & Bo: share the crown for invention: Bo leads the evening"),
    (
      ["Ann: milk / Bo: silk", "Bo: jam / Ann: ham"],
      "Ann: most inventive listener: jam → ham: Ann & Bo share the lead",
    ),
    (
      ["Ann: milk / Bo: silk", "Bo: red jam / Ann: jam"],
      "No crown this round: Words went missing, but nobody invented any.: Bo leads the evening",
    ),
    (
      ["Ann: milk / Bo: milk", "Bo: jam / Ann: jam"],
      "A perfect whisper: Every word survived, so nobody is crowned.: Nobody leads the evening",
    ),
  )
  expect finale(open_evening(rounds)) == said
}

test "an earlier round's finale has only its own crown" {
  tab = open_evening(three_rounds)
  press(tab, "Round 1")
  expect finale(tab) == "Bo: most inventive listener: mother → brother"
}

test "the finale names the half of a figure that was misheard" {
  expect finale(open_evening(["Ann: 21 cats / Bo: 22 cats"]))
    == "Bo: most inventive listener: 21 (one) → 22 (two)"
}

test "nothing names the leader before the finale, even if the reveal is made from the Evening tab" {
  tab = open_evening(["Ann: milk / Bo: silk", "Bo: jam / Ann: jam"])
  tab.set_reduced_motion(true)
  press(tab, "Evening, Next round")
  take_turn(tab, :called("Ann"), "cat")
  type_turn(tab, :called("Bo"), "big dog")
  tab.click("Reveal the threads")
  for _ in 0..3 {
    expect tab.count(css(".leader, .lead")) == 0
    tab.click("Evening")
    expect tab.count(css(".leader, .lead")) == 0
    wait(1s)
  }

  wait(5s)
  expect tab.texts(css(".lead")) == ["Bo leads the evening"] and tab.count(css(".leader")) == 1
}

test "more than a tableful of leaders are counted" {
  expect lead_of(List.filled(14, Text("A"))) == "{"A & ".repeat(12)}2 more share the lead"
}

test "a finale gets the larger plate once its crown and lead have too many letters for the dish" {
  (second, third, rounds, has_backing) = each(
    (Name("Bartholomew"), Name("Maximiliana"), 1, false),
    (Name("Bartholomew"), Name("Maximiliana"), 2, true),
    (Name("Bo"), Name("Cy"), 1, false),
    (Name("Bo"), Name("Cy"), 2, false),
  )
  party = Party.seating([("Ann", "cat"), (second, "bat"), (third, "cat")]) else panic("full")
  tab = open_saved(Game { evening: evening_from(List.filled(rounds, party)) })
  tab.resize(1280, 800)
  tab.set_frame_rate(1)
  names = "{second} & {third}"
  lead = if rounds == 2 { ": {names} share the lead" } else { "" }
  expect finale(tab) == "{names}: share the crown for invention{lead}"
  expect (tab.bounding_box(css(".plate")).width > tab.bounding_box(css(".dish")).width)
    == has_backing
  expect (tab.count(css(".plate .crowded")) > 0) == has_backing
  check_plate(tab)
}

test "the finale has room for the crown and the leader, however many share them" {
  set_time_limit(240s)
  tab = if each(true, false) {
    open_saved(Game { evening: largest_evening(true) })
  } else {
    open_evening(three_rounds[..2])
  }

  tab.set_frame_rate(1)
  expect finale(tab).contains("lead")
  for layout in ["Table", "Unrolled"] {
    for width in [390, 1280] {
      tab.resize(width, 800)
      tab.click(layout)
      check_plate(tab)

      // Once the page is at its top again, the lead is on the screen.
      lead = tab.bounding_box(css(".lead"))
      top = if width == 390 { tab.bounding_box(css("main")).y } else { 0.0 }
      if layout == "Table" { expect lead.y + lead.height - top <= 800.0 }
    }
  }
}
