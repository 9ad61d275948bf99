// Ties the claims of cursor/low_bits, which are about numbers, to lists of bits.

part of bit_streams

proof fn written_number_is_binary(writer: Writer, start: Int, count: Int) {
  require start >= 0, count >= 0
  decreases count
  claim writer.number_at(start, count) >= 0
  claim every i in start..start + count {
    binary(writer.number_at(start, count), count)[i - start]
      == low_bits.written_bit(writer.out, writer.out.size, writer.buffer, i)
  }

  if count > 0 { written_number_is_binary(writer, start + 1, count - 1) }
}

proof fn read_number_is_binary(bytes: [u8], start: Int, count: Int) {
  require start >= 0, count >= 0
  decreases count
  claim every i in 0..count {
    binary(low_bits.number_at(bytes, start, count), count)[i] == low_bits.bit_at(bytes, start + i)
  }

  if count > 0 { read_number_is_binary(bytes, start + 1, count - 1) }
}

pub proof fn high_bits_are_ignored(number: Int, count: Int) {
  require number >= 0, count >= 0
  decreases count
  claim binary(number % pow2(count), count) == binary(number, count)

  if count > 0 { high_bits_are_ignored(number / 2, count - 1) }
}

proof fn binary_splits(number: Int, low: Int, high: Int) {
  require number >= 0, low >= 0, high >= 0
  decreases low
  claim binary(number, low + high) == binary(number, low) + binary(number / pow2(low), high)

  if low > 0 { binary_splits(number / 2, low - 1, high) }
}

proof fn same_bits_are_same_number(a: Int, b: Int, count: Int) {
  require count >= 0, 0 <= a < pow2(count), 0 <= b < pow2(count)
  require binary(a, count) == binary(b, count)
  decreases count
  claim a == b

  if count > 0 { same_bits_are_same_number(a / 2, b / 2, count - 1) }
}

proof fn zero_is_all_zeros(count: Int) {
  decreases count
  claim every bit in binary(0, count) { bit == 0 }

  if count > 0 { zero_is_all_zeros(count - 1) }
}
