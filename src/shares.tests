test "shares are rounded by their running total, and the steps take turns" {
  expect share_out([4, 3], 0).is_empty()
  expect share_out([4, 3], 3) == [3, 4, 3]
  expect share_out([3, 2, 1], 2) == [1, 2]
  expect share_out([4, 4, 4, -1], 8) == [-1, 4, -1, 4, 4, 4, 4, 4]
}
