test "a new start is told from a missing or an added first file" {
  approved = [1, 2, 3, 4]
  expect shift(approved, [1001, 1002, 1003]) == 1000
  expect shift(approved, [0, 1, 2, 3]) == -1
  expect shift(approved, [2, 3, 4]) == 0
  expect shift(approved, [0, 1, 2, 3, 4]) == 0
  expect shift(approved, []) == 0
}

test "a missing number has a slot in the other delivery" {
  expect slots([1, 2, 3, 4], [101, 103, 104, 105], 100)
    == Slots { approved: [none, 1, none, none], new: [none, none, none, none] }
  expect slots([1, 2, 4, 5], [0, 1, 2, 3, 4, 5], 0).new == [none, none, none, 2, none, none]
  expect slots([1, 2, 3, 4], [1, 4], 0).approved == [none, 1, none, none]
}
