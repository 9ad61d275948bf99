import codec

// These bytes were worked out from FORMAT.md by another program.
test "an acknowledgment is the one that the format gives" {
  acknowledgment = Acknowledgment { tick: 9, mark: 0x12345678, taken: [9, 8, 5] }
  expect codec.hex(acknowledgment.to_bytes()) == "83f0ac682404808000f9511135"
}

test "any acknowledgment that a receiver could give reads back" (numbers: List<Int>, mark: u32) {
  ticks = Set.of(numbers.first_items(max_tracked).map(number => number & Int.max_value()))
  taken = ticks.keys().sorted().reversed()
  acknowledgment = Acknowledgment { tick: each(taken.first() else 0, Int.max_value()), mark, taken }
  expect Acknowledgment.from_bytes(acknowledgment.to_bytes()) == acknowledgment
}

test "a packet's checksum doesn't do for an acknowledgment" {
  bytes = Acknowledgment { tick: 1, mark: 0, taken: [] }.to_bytes()
  expect Acknowledgment.from_bytes(seals.seal(:packet, bytes[..bytes.size - 4])) fails :damaged
}
