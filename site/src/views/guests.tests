import test_tabs { BrowserTab, css, open_tab, wait }
import /site/src/helpers { beads_at, move_down, open_guests, press, saved_party, seated, undo }

with test_tabs

test "the threads at a seat read exactly what was typed, and outlast a reload" {
  tab = open_guests(["the cat", "the cat"])
  tab.type("What Bo heard", "  THE <b>bat</b>,\nthe bat — 🦇! ")
  tab.type("Name of guest 2", "Bodhi")
  tab.reload()
  expect beads_at(tab, 1) == ["THE", "<b>bat</", "b>,", "the", "bat —", "🦇!"]
  expect seated(tab) == ["Ann", "Bodhi"]
}

test "a new guest gets a seat once they have typed" {
  tab = open_guests(["cat"])
  tab.click("Add a guest")
  expect tab.is_focused("Name of guest 2") and seated(tab) == ["Ann"]
  expect tab.is_visible("The whisper skips this seat until they type.")
  tab.type("What Guest 2 heard", "bat")
  expect seated(tab) == ["Ann", "Guest 2"]
}

test "in an evening of one round, whoever really began it is said to have whispered" {
  tab = open_guests(["", "milk", "silk"])
  expect tab.value("What Bo whispered") == "milk" and tab.value("What Cy heard") == "silk"
  tab.type("What Ann whispered", "mild")
  expect tab.value("What Bo heard") == "milk"
}

test "removing a guest joins their neighbors, and Undo gives them their seat back" {
  tab = open_guests(["cat", "bat", "cat"])
  tab.click("Remove Bo")
  expect seated(tab) == ["Ann", "Cy"]
    and tab.attribute(css(".threads .thread"), "data-fate") == "kept"
  tab.click("Undo")
  expect seated(tab) == ["Ann", "Bo", "Cy"] and beads_at(tab, 1) == ["bat"]
}

test "two guests who are put back in the order that they left don't swap seats" {
  tab = open_guests(["cat", "bat", "hat"])
  press(tab, "Remove Bo, Remove Cy")
  for name in ["Bo", "Cy"] { undo(tab, name) }
  expect seated(tab) == ["Ann", "Bo", "Cy"]
}

test "a guest with no name comes back under the same title" {
  tab = open_guests(["cat", "bat", "hat"])
  tab.type("Name of guest 2", "")
  press(tab, "Remove Guest 2, Undo")
  expect seated(tab) == ["Ann", "Guest 2", "Cy"]
}

test "after a change of seats, Undo puts a guest back where they sat last" {
  tab = open_guests(["cat", "bat", "hat"])
  press(tab, "Remove Cy, Undo")
  for (moved, order) in [(0, "Bo Ann Cy"), (1, "Bo Cy Ann"), (0, "Cy Bo Ann")] {
    move_down(tab, moved)
    for name in ["Bo", "Ann", "Cy"] {
      press(tab, "Remove {name}, Undo")
      expect seated(tab).join(" ") == order
    }
  }
}

test "if the others change seats meanwhile, Undo gives a guest the same seat number" {
  tab = open_guests(["cat", "bat", "hat", "mat"])
  tab.click("Remove Bo")
  move_down(tab, 0)
  expect seated(tab) == ["Cy", "Ann", "Di"]
  tab.click("Undo")
  expect seated(tab) == ["Cy", "Bo", "Ann", "Di"]
}

test "a newcomer is only given a removed guest's number once the Undo has gone" {
  (delay, can_undo, newcomer) = each((0s, true, "Guest 4"), (11s, false, "Guest 3"))
  tab = open_guests(["cat", "bat", "hat"])
  tab.click("Remove Cy")
  wait(delay)
  expect tab.is_visible("Undo") == can_undo
  tab.click("Add a guest")
  expect saved_party(tab).guests.map(guest => guest.title()) == ["Ann", "Bo", newcomer]
}

test "a newcomer doesn't make Undo swap two guests" {
  tab = open_guests(["cat", "bat", "hat"])
  press(tab, "Remove Bo, Add a guest, Remove Ann")
  for name in ["Bo", "Ann"] { undo(tab, name) }
  expect seated(tab) == ["Ann", "Bo", "Cy"]
}

test "whenever a newcomer arrives, any two guests are put back where they sat" {
  names = ["Ann", "Bo", "Cy"]
  (first, second) = (each(names), each(names))
  if first == second { return }
  steps = each([first, second, first, second], [first, second, second, first])
  arrival = each(0..4)

  tab = open_guests(["", "", ""])
  for at, name in steps {
    if at == arrival { tab.click("Add a guest") }
    if at < 2 { tab.click("Remove {name}") } else { undo(tab, name) }
  }

  expect saved_party(tab).guests.map(guest => Text(guest.name)) == ["Ann", "Bo", "Cy", ""]
}

type Number = Int where 1 <= it <= 4
type Numbers = List<Number> where it.size <= 7

test "however guests leave and are put back, those who are there sit as they did" (steps: Numbers) {
  set_time_limit(120s)
  tab = open_guests(["", "", "", ""])
  before = saved_party(tab).guests
  var gone = Set<Int>()
  for id in steps {
    if gone.has(id) {
      undo(tab, before[id - 1].name)
      _ = gone.swap_remove(id)
    } else {
      tab.click("Remove {before[id - 1].name}")
      gone.add(id)
    }

    expect saved_party(tab).guests == before.filter(guest => not gone.has(guest.id))
  }
}

test "a guest can't be put back into a game that another tab has opened" {
  tab = open_guests(["cat", "bat"])
  tab.click("Remove Bo")
  other = open_tab("/")
  expect tab.is_visible("Undo")
  press(other, "Examples, The shopping list, Replace")
  expect not tab.is_visible("Undo")
}

test "a full table takes nobody else, even by Undo" {
  tab = open_guests(List.filled(12, Message("cat")))
  expect tab.is_disabled("Add a guest")
  tab.click("Remove Bo")
  tab.click("Add a guest")
  tab.click("Undo")
  expect tab.is_visible("There's no seat left for Bo.") and tab.count(css(".guest")) == 12
}

test "guests can change seats" {
  tab = open_guests(["one", "two", "three"])
  move_down(tab, 0)
  expect seated(tab) == ["Bo", "Ann", "Cy"] and beads_at(tab, 0) == ["two"]
}

test "a message at the limit says so" {
  tab = open_guests(["cat", "cat"])
  tab.type("What Bo heard", "word ".repeat(28))
  expect tab.is_visible("A whisper holds at most 140 characters.") and beads_at(tab, 1).size == 28
}
