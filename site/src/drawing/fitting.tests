fn caption(letters: Int, names_ems: F64) -> Caption {
  Caption { text: "x".repeat(letters), names_ems }
}

test "a finale with no lead is crowded only by the width of its names" {
  expect not is_crowded(caption(200, 80.0), none) and is_crowded(caption(1, 80.1), none)
}

test "with a lead, it's crowded by too many letters or by names that are too wide" {
  title = caption(30, 20.0)
  expect not is_crowded(title, caption(34, 25.0))
  expect is_crowded(title, caption(35, 25.0)) and is_crowded(title, caption(34, 25.1))
}

// A name may have nothing that can be seen, and so no width.
expect title_scale(0.0) == 1.6 and title_scale(10.8) == 1.0 and title_scale(100.0) == 0.55

expect ems_together([]) == 0.0 and ems_together([2.0]) == 2.0 and ems_together([2.0, 3.0]) == 6.3
expect Speaker(16.0) == Speaker { scale: 1.0, line_ems: 9.5 }
expect Speaker(64.0) == Speaker { scale: 0.5, line_ems: 19.0 }
expect sentence_scale(66) == 1.0 and sentence_scale(3) == sentence_scale(40)
