fn bits_in(writer: Writer) -> Int { 8 * writer.out.size + writer.pending }

test "a positive number of any length reads back, and has the size that was predicted" {
  for width in 1..=64 {
    for highest in 0..width {
      for number in [u64(1) << highest, u64.max_value() >> (63 - highest)] {
        var writer = Writer.new()
        write_positive(edit writer, number, width)
        expect bits_in(writer) == positive_size(number, width)

        bytes = writer.finish()
        var reader = low_bits.reader(bytes)
        expect read_positive(edit reader, width) == number
        expect reader.position == positive_size(number, width)
      }
    }
  }
}

test "values read back, and have the size that was predicted" (
  drawn: List<(Field, u64, u64)>,
  is_new: Bool,
) {
  layout = drawn.map(((field, _, _)) => field)
  old_values = drawn.map(((field, code, _)) => field.from_code(0, code))
  after = drawn.map(((field, _, code)) => field.from_code(0, code))
  before: [Int]? = if is_new { none } else { old_values[..] }

  var writer = Writer.new()
  write_values(edit writer, layout, before, after)
  expect bits_in(writer) == values_size(layout, before, after)

  bytes = writer.finish()
  var reader = low_bits.reader(bytes)
  expect read_values(edit reader, layout, before) == after
}

test "a flag takes one bit, whether or not it has changed" {
  expect values_size([Field { role: :unsigned, width: 1 }], none, [each(0, 1)]) == 1
}

test "a number that's too wide or cut short is refused" {
  var too_wide = low_bits.reader([5, 0])
  expect read_positive(edit too_wide, 5) fails BadCode {}

  var cut_short = low_bits.reader([20, 0])
  expect read_positive(edit cut_short) fails BadCode {}

  var beyond_int = low_bits.reader([u8(255); 9])
  expect read_natural(edit beyond_int) fails BadCode {}
}
