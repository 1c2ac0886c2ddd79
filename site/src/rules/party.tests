test unused_id {
  []                      => 1
  [5, 2]                  => 6
  [Int.max_value() - 1]   => Int.max_value()
  [3, Int.max_value(), 1] => 2
  [1, 2, Int.max_value()] => 3
}
