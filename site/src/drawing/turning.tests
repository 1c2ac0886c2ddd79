expect position_in_turn(2.0, 6.0, 0.0) == 2.0
expect position_in_turn(2.0, 6.0, 225.0) == 2.625
expect position_in_turn(6.0, 2.0, 450.0) == 4.0
expect position_in_turn(2.0, 6.0, 900.0) is none

test "turning back from the last of 8 or 12 seats doesn't go past the first" {
  last = each(7.0, 11.0)
  frames = each([3779.9, 4229.9, 4679.9, 4696.6], [3540.9, 3990.9, 4440.9, 4457.6])
  positions = frames[1..].map(now => position_in_turn(last, 0.0, now - frames[0]))
  expect positions.all(position => 0.0 <= (position else 0.0) <= last) and positions[2] is none
}
