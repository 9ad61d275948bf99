// How numbers and objects' values are written as bits. FORMAT.md describes the codes.
//
// Each has a spec function that gives its bits, and three functions that are proved to agree with
// that: one for its size, one to write it and one to read it.

import cursor/low_bits { Reader, Writer }
import ./bit_streams {
  BadCode, binary, read_bits, read_flag, unread, write_bits, write_flag, written,
}
import ./fields { Field, Width, a_code_restores_its_value, all_fit }

// ---- A positive number: the position of its highest 1, and then the bits below that ----

spec fn positive_code(number: u64, width: Width) -> [Int] {
  opaque

  highest = number.bit_width() - 1
  binary(highest, prefix_size(width)) + binary(number, highest)
}

inline fn prefix_size(width: Width) -> Int {
  claim 0 <= result <= 6 and width <= 1 << result

  u64(width - 1).bit_width()
}

pub inline fn positive_size(number: u64, width: Width = 64) -> Int {
  claim if number > 0 { result == positive_code(number, width).size }

  prefix_size(width) + number.bit_width() - 1
}

pub fn write_positive(edit writer: Writer, number: u64, width: Width = 64) {
  require 1 <= number.bit_width() <= width
  claim written(writer) == written(old writer) + positive_code(number, width)

  highest = number.bit_width() - 1
  write_bits(edit writer, u64(highest), prefix_size(width))
  write_bits(edit writer, number, highest)
}

pub fn read_positive(edit reader: Reader, width: Width = 64) -> u64 fails BadCode {
  claim every sent: u64 {
    if 1 <= sent.bit_width() <= width
        and positive_code(sent, width).is_prefix_of(unread(old reader)) {
      succeeds
        and result == sent
        and unread(old reader) == positive_code(sent, width) + unread(reader)
    }
  }

  prove every sent: u64 {
    if sent > 0 {
      positive_code(sent, width)
        == binary(top_bit(sent), prefix_size(width)) + binary(below_top(sent), top_bit(sent))
    }
  } by {
    positive_has_two_parts(sent, width)
  }

  highest = read_bits(edit reader, prefix_size(width))
  if highest >= width { fail BadCode {} }
  (u64(1) << highest) + u64(read_bits(edit reader, highest))
}

spec fn top_bit(number: u64) -> Int { number.bit_width() - 1 }

spec fn below_top(number: u64) -> Int {
  opaque

  require number > 0
  claim 0 <= result < 1 << top_bit(number) and number == (1 << top_bit(number)) + result

  number - (1 << top_bit(number))
}

proof fn positive_has_two_parts(number: u64, width: Width) {
  require number > 0
  claim positive_code(number, width)
    == binary(top_bit(number), prefix_size(width)) + binary(below_top(number), top_bit(number))
}

// ---- A tick, a count or an id: the positive number that's one more ----

pub spec fn natural_code(number: Int) -> [Int] {
  opaque

  if 0 <= number <= Int.max_value() { positive_code(u64(number + 1), 64) } else { [] }
}

pub inline fn natural_size(number: Int) -> Int {
  claim result == natural_code(number).size

  positive_size(u64(number) + 1)
}

pub proof fn natural_size_grows(number: Int, larger: Int) {
  require 0 <= number <= larger <= Int.max_value()
  claim natural_code(number).size <= natural_code(larger).size
}

pub fn write_natural(edit writer: Writer, number: Int) {
  claim written(writer) == written(old writer) + natural_code(number)

  write_positive(edit writer, u64(number) + 1)
}

pub fn read_natural(edit reader: Reader) -> Int fails BadCode {
  claim if succeeds { result >= 0 }
  claim every sent: Int {
    if sent >= 0 and natural_code(sent).is_prefix_of(unread(old reader)) {
      succeeds and result == sent and unread(old reader) == natural_code(sent) + unread(reader)
    }
  }

  Int.of(read_positive(edit reader) - 1) else fail BadCode {}
}

// ---- One field's value: a bit that says if it has changed, and then how ----

spec fn value_code(field: Field, before: Int, after: Int) -> [Int] {
  opaque

  code = field.to_code(before, after)
  if code == 0 { [0] } else { [1] + positive_code(code, field.width) }
}

inline fn value_size(field: Field, before: Int, after: Int) -> Int {
  claim result == value_code(field, before, after).size and 1 <= result <= 70

  code = field.to_code(before, after)
  if code == 0 { 1 } else { 1 + positive_size(code, field.width) }
}

inline fn write_value(edit writer: Writer, field: Field, before: Int, after: Int) {
  claim written(writer) == written(old writer) + value_code(field, before, after)

  code = field.to_code(before, after)
  write_flag(edit writer, code != 0)
  if code != 0 { write_positive(edit writer, code, field.width) }
}

inline fn read_value(edit reader: Reader, field: Field, before: Int) -> Int fails BadCode {
  claim every sent: Int {
    if field.holds(sent) and value_code(field, before, sent).is_prefix_of(unread(old reader)) {
      succeeds
        and result == sent
        and unread(old reader) == value_code(field, before, sent) + unread(reader)
    }
  }

  prove every sent: Int {
    if field.holds(sent) { field.from_code(before, field.to_code(before, sent)) == sent }
  } by {
    a_code_restores_its_value(field, before, sent)
  }

  has_changed = read_flag(edit reader)
  code = if has_changed { read_positive(edit reader, field.width) } else { 0 }
  field.from_code(before, code)
}

// ---- An object's values: each of its fields in turn ----

// A new object has no earlier values, and is written as a change from zeros.
inline fn earlier(before: [Int]?, field: Int) -> Int {
  if before is some(values) { values[field] } else { 0 }
}

spec fn code_of_field(fields: [Field], before: [Int]?, after: [Int], i: Int) -> [Int] {
  if not (0 <= i < fields.size and i < after.size) { return [] }
  value_code(
    fields[i],
    if before is some(values) and i < values.size { values[i] } else { 0 },
    after[i],
  )
}

pub spec fn values_code(fields: [Field], before: [Int]?, after: [Int]) -> [Int] {
  opaque

  code_from(fields, before, after, 0)
}

// The code of the fields from `start` on.
spec fn code_from(fields: [Field], before: [Int]?, after: [Int], start: Int) -> [Int] {
  decreases fields.size - start

  if start >= fields.size { return [] }
  code_of_field(fields, before, after, start) + code_from(fields, before, after, start + 1)
}

pub fn values_size(fields: [Field], before: [Int]?, after: [Int]) -> Int {
  claim result == values_code(fields, before, after).size

  var size = 0
  for i, field in fields {
    invariant size + code_from(fields, before, after, i).size
      == values_code(fields, before, after).size

    size += value_size(field, earlier(before, i), after[i])
  }

  size
}

pub fn write_values(edit writer: Writer, fields: [Field], before: [Int]?, after: [Int]) {
  spec whole = written(old writer) + values_code(fields, before, after)
  claim written(writer) == whole

  for i, field in fields {
    invariant written(writer) + code_from(fields, before, after, i) == whole

    write_value(edit writer, field, earlier(before, i), after[i])
  }
}

pub fn read_values(edit reader: Reader, fields: [Field], before: [Int]?) -> List<Int>
    fails BadCode {
  claim every sent: List<Int> {
    if all_fit(fields, sent)
        and values_code(fields, before, sent).is_prefix_of(unread(old reader)) {
      succeeds
        and result == sent
        and unread(old reader) == values_code(fields, before, sent) + unread(reader)
    }
  }

  var after = List<Int>()
  for i, field in fields {
    invariant every sent: List<Int> {
      if all_fit(fields, sent)
          and values_code(fields, before, sent).is_prefix_of(unread(old reader)) {
        after == sent[..i]
          and unread(reader)
            == code_from(fields, before, sent, i)
              + unread(old reader)[values_code(fields, before, sent).size..]
      }
    }

    after.push(read_value(edit reader, field, earlier(before, i)))
  }

  after
}
