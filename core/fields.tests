const angle = Field { role: :unsigned, width: 8 }
const offset = Field { role: :signed, width: 8 }
const widest = Field { role: :signed, width: 64 }

test "a field holds the values of its width" {
  expect [-1, 0, 255, 256].map(value => angle.holds(value)) == [false, true, true, false]
  expect [-129, -128, 127, 128].map(value => offset.holds(value)) == [false, true, true, false]
  expect widest.holds(Int.min_value()) and widest.holds(Int.max_value())
}

test "small differences have small codes" {
  expect [10, 9, 11, 8, 12].map(after => offset.to_code(10, after)) == [0, 1, 2, 3, 4]
}

test "a difference takes the short way around" {
  expect angle.to_code(255, 0) == 2 and angle.from_code(255, 2) == 0
  expect widest.to_code(Int.min_value(), Int.max_value()) == 1
  expect widest.to_code(0, Int.min_value()) == u64.max_value()
}

test "a code is no wider than its field" (field: Field, before: Int, after: Int) {
  expect field.to_code(before, after).bit_width() <= field.width
}
