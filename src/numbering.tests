import ./frame
import ./frame_number { FrameNumber }

fn numbered(numbers: [FrameNumber]) -> List<Frame> {
  numbers.map(number => Frame { number, content: :damaged(:empty) })
}

test "a new start is told from a missing or an added first file" {
  approved = numbered([1, 2, 3, 4])
  expect shift(approved, numbered([1001, 1002, 1003])) == 1000
  expect shift(approved, numbered([0, 1, 2, 3])) == -1
  expect shift(approved, numbered([2, 3, 4])) == 0
  expect shift(approved, numbered([0, 1, 2, 3, 4])) == 0
  expect shift(approved, []) == 0
}

test "a missing number has a slot in the other delivery" {
  expect slots(numbered([1, 2, 3, 4]), numbered([101, 103, 104, 105]), 100)
    == Slots { approved: [none, 1, none, none], new: [none, none, none, none] }
  expect slots(numbered([1, 2, 4, 5]), numbered([0, 1, 2, 3, 4, 5]), 0).new
    == [none, none, none, 2, none, none]
  expect slots(numbered([1, 2, 3, 4]), numbered([1, 4]), 0).approved == [none, 1, none, none]
}
