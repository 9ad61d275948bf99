// Writes and reads bits. To a claim, a writer or a reader is just a list of 0s and 1s.

part proofs/bit_streams

import cursor/low_bits { Reader, Writer }

// The bits ran out, or weren't a code.
pub data BadCode {}

// The low bits of a number, lowest first.
pub spec fn binary(number: Int, count: Int) -> [Int] {
  decreases count
  claim result.size == max(count, 0)

  if count <= 0 { [] } else { [number % 2] + binary(number / 2, count - 1) }
}

pub spec fn bits_of(bytes: [u8]) -> [Int] {
  claim result.size == 8 * bytes.size

  range_list(0, 8 * bytes.size).map(i => low_bits.bit_at(bytes, i))
}

pub spec fn written(writer: Writer) -> [Int] {
  opaque

  range_list(0, writer.position())
    .map(i => low_bits.written_bit(writer.out, writer.out.size, writer.buffer, i))
}

pub spec fn unread(reader: Reader) -> [Int] {
  opaque

  claim result.size == reader.remaining()

  range_list(reader.position, reader.position + reader.remaining())
    .map(i => low_bits.bit_at(bytes_of(reader), i))
}

// A reader only shows the bytes that it has passed.
spec fn bytes_of(reader: Reader) -> [u8] {
  var at_end = reader
  at_end.skip(reader.remaining()) catch _ {}
  at_end.bytes_read()
}

// ---- A number of a fixed width ----

inline fn write_short(edit writer: Writer, bits: u64, count: Int) {
  require 0 <= count <= 32
  claim written(writer) == written(old writer) + binary(bits, count)

  writer.put(Int.wrap(bits), count)
  proof {
    written_number_is_binary(writer, (old writer).position(), count)
    high_bits_are_ignored(bits, count)
  }
}

inline fn read_short(edit reader: Reader, count: Int) -> Int fails BadCode {
  require 0 <= count <= 32
  claim succeeds == (count <= unread(old reader).size)
  claim if succeeds { 0 <= result < 1 << count }
  claim if succeeds { unread(old reader) == binary(result, count) + unread(reader) }

  number = reader.unsigned(count) catch _ { fail BadCode {} }
  proof {
    prove bytes_of(reader) == bytes_of(old reader)
    prove number == low_bits.number_at(bytes_of(reader), old reader.position, count)
    read_number_is_binary(bytes_of(reader), old reader.position, count)
  }

  number
}

pub inline fn write_bits(edit writer: Writer, bits: u64, count: Int) {
  require 0 <= count < 64
  claim written(writer) == written(old writer) + binary(bits, count)

  write_short(edit writer, bits, min(count, 32))
  if count > 32 {
    write_short(edit writer, bits >> 32, count - 32)
    proof binary_splits(bits, 32, count - 32)
  }
}

pub inline fn read_bits(edit reader: Reader, count: Int) -> Int fails BadCode {
  require 0 <= count < 64
  claim if succeeds { 0 <= result < 1 << count }
  claim every sent: Int {
    if 0 <= sent < 1 << count and binary(sent, count).is_prefix_of(unread(old reader)) {
      succeeds and result == sent and unread(old reader) == binary(sent, count) + unread(reader)
    }
  }

  var number = read_short(edit reader, min(count, 32))
  if count > 32 {
    number += read_short(edit reader, count - 32) << 32
    proof binary_splits(number, 32, count - 32)
    proof high_bits_are_ignored(number, 32)
  }

  prove 0 <= number < 1 << count
  prove unread(old reader) == binary(number, count) + unread(reader)
  prove every sent: Int {
    if 0 <= sent < 1 << count and binary(sent, count).is_prefix_of(unread(old reader)) {
      number == sent
    }
  } by {
    same_bits_are_same_number(number, sent, count)
  }

  number
}

// ---- A flag ----

pub inline fn write_flag(edit writer: Writer, flag: Bool) {
  claim written(writer) == written(old writer) + [Int(flag)]

  write_short(edit writer, u64(Int(flag)), 1)
}

pub inline fn read_flag(edit reader: Reader) -> Bool fails BadCode {
  claim succeeds == (unread(old reader).size > 0)
  claim if succeeds { unread(old reader) == [Int(result)] + unread(reader) }

  read_short(edit reader, 1) == 1
}

// ---- A number in unary: so many 0s, and then a 1 ----

pub spec fn unary(zeros: Int) -> [Int] {
  claim result.size == max(zeros, 0) + 1
  claim every i, bit in result { bit == Int(i >= zeros) }

  range_list(0, max(zeros, 0) + 1).map(i => Int(i >= zeros))
}

// These two go a bit at a time, since `Writer.unary` and `Reader.unary` don't claim which bits.
pub fn write_unary(edit writer: Writer, zeros: Int) {
  require zeros >= 0
  claim written(writer) == written(old writer) + unary(zeros)

  for done in 0..zeros {
    invariant written(writer) == written(old writer) + unary(zeros)[..done]

    write_flag(edit writer, false)
  }

  write_flag(edit writer, true)
}

pub fn read_unary(edit reader: Reader) -> Int fails BadCode {
  claim if succeeds { 0 <= result < 1 << 60 }
  claim every zeros: Int {
    if zeros >= 0 and unary(zeros).is_prefix_of(unread(old reader)) {
      succeeds and result == zeros and unread(old reader) == unary(zeros) + unread(reader)
    }
  }

  for zeros in 0..reader.remaining() {
    invariant unread(reader) == unread(old reader)[zeros..]

    if read_flag(edit reader) { return zeros }
  }

  fail BadCode {}
}

// ---- The two ends of a stream ----

// Whether a stream has some bits, and then only the zeros that fill out a byte.
pub spec fn ends_stream(bits: [Int], stream: [Int]) -> Bool {
  padding = stream.size - bits.size
  0 <= padding < 8 and stream == bits + binary(0, padding)
}

pub fn start_writing() -> Writer {
  claim written(result) == []

  Writer.new()
}

pub fn finish_writing(take writer: Writer) -> List<u8> {
  claim ends_stream(written(writer), bits_of(result))

  var aligned = writer
  aligned.align()
  proof zero_is_all_zeros((8 - (old writer).position() % 8) % 8)

  aligned.finish()
}

pub fn start_reading(bytes: [u8]) -> Reader {
  claim unread(result) == bits_of(bytes)

  low_bits.reader(bytes)
}

// Fails unless there's only padding left.
pub fn finish_reading(edit reader: Reader) fails BadCode {
  claim if ends_stream([], unread(old reader)) { succeeds }

  left = reader.remaining()
  if left >= 8 or read_bits(edit reader, left) != 0 { fail BadCode {} }
}
