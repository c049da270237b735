fn at(hour: Int, minute: Int) -> F64 { F64(hour * 3600 + minute * 60) }

test "a lift is in a rush if any of it is, but not if it only touches one" {
  (start, end) = each((7, 9), (16, 19))
  expect overlaps_a_rush(at(start, -10), at(start, 0) + 0.5)
  expect overlaps_a_rush(at(end, 0) - 0.5, at(end, 10))
  expect overlaps_a_rush(at(start, 30), at(start, 40))
  expect not overlaps_a_rush(at(start, -10), at(start, 0))
  expect not overlaps_a_rush(at(end, 0), at(end, 10))
}

test "a bus is held until six minutes after the one in front, for three at most" {
  (front_leaves, leaves) = each(
    (500.0, 1000.0),
    (640.0, 1000.0),
    (700.0, 1060.0),
    (820.0, 1180.0),
    (990.0, 1180.0),
    (1100.0, 1180.0),
  )
  expect held_until(1000.0, front_leaves) == leaves
}
