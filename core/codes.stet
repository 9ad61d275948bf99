// How numbers and objects' values are written as bits. Each code has three functions that have to
// agree: one for its size, one to write it and one to read it. FORMAT.md describes them.

import cursor/low_bits { Reader, Writer }
import ./fields { Field, Width }

// The bits ran out, or weren't a code.
pub data BadCode {}

// ---- A number of a fixed width ----

pub inline fn write_bits(edit writer: Writer, bits: u64, count: Int) {
  require 0 <= count < 64

  writer.put(Int.wrap(bits), min(count, 32))
  if count > 32 { writer.put(Int(bits >> 32), count - 32) }
}

pub inline fn read_bits(edit reader: Reader, count: Int) -> Int fails BadCode {
  require 0 <= count < 64

  {
    low = reader.unsigned(min(count, 32))
    if count > 32 { low + (reader.unsigned(count - 32) << 32) } else { low }
  } catch _ {
    fail BadCode {}
  }
}

// ---- A positive number: the position of its highest 1, and then the bits below that ----

inline fn prefix_size(width: Width) -> Int { u64(width - 1).bit_width() }

pub inline fn positive_size(number: u64, width: Width = 64) -> Int {
  prefix_size(width) + number.bit_width() - 1
}

pub fn write_positive(edit writer: Writer, number: u64, width: Width = 64) {
  require 1 <= number.bit_width() <= width

  highest = number.bit_width() - 1
  writer.put(highest, prefix_size(width))
  write_bits(edit writer, number, highest)
}

pub fn read_positive(edit reader: Reader, width: Width = 64) -> u64 fails BadCode {
  highest = read_bits(edit reader, prefix_size(width))
  if highest >= width { fail BadCode {} }
  (u64(1) << highest) | u64(read_bits(edit reader, highest))
}

// ---- A tick, a count or an id: the positive number that's one more ----

pub inline fn natural_size(number: Int) -> Int { positive_size(u64(number) + 1) }

pub fn write_natural(edit writer: Writer, number: Int) {
  write_positive(edit writer, u64(number) + 1)
}

pub fn read_natural(edit reader: Reader) -> Int fails BadCode {
  Int.of(read_positive(edit reader) - 1) else fail BadCode {}
}

// ---- An object's values: for each field, a bit that says if it has changed, and then how ----

// A new object has no earlier values, and is written as a change from zeros.
inline fn earlier(before: [Int]?, field: Int) -> Int {
  if before is some(values) { values[field] } else { 0 }
}

pub fn values_size(fields: [Field], before: [Int]?, after: [Int]) -> Int {
  var size = fields.size
  for i, field in fields {
    code = field.to_code(earlier(before, i), after[i])
    if code != 0 { size += positive_size(code, field.width) }
  }

  size
}

pub fn write_values(edit writer: Writer, fields: [Field], before: [Int]?, after: [Int]) {
  for i, field in fields {
    code = field.to_code(earlier(before, i), after[i])
    writer.put(Int(code != 0), 1)
    if code != 0 { write_positive(edit writer, code, field.width) }
  }
}

pub fn read_values(edit reader: Reader, fields: [Field], before: [Int]?) -> List<Int>
    fails BadCode {
  var after = List<Int>()
  for i, field in fields {
    has_changed = read_bits(edit reader, 1) == 1
    code = if has_changed { read_positive(edit reader, field.width) } else { 0 }
    after.push(field.from_code(earlier(before, i), code))
  }

  after
}
