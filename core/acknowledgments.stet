// What a receiver tells its sender. FORMAT.md describes the bytes.

import ./bit_streams { BadCode, read_bits, write_bits }
import ./codes
import ./seals

// How many tracked packets may be unsettled, of those with changes and of those without.
pub const max_in_flight = 64
pub const max_tracked_empty = 64
pub const max_tracked = max_in_flight + max_tracked_empty

pub data Acknowledgment {
  // The last packet that was taken.
  tick: Int,
  // The mark of what the player then held.
  mark: u32,
  // Each tracked packet that was taken since that packet's baseline, newest first.
  taken: List<Int>,
}

// Whether a receiver could list these ticks. A sender's work grows with the list.
spec fn Acknowledgment.is_well_formed(self) -> Bool {
  @tick >= 0
    and @taken.size <= max_tracked
    and (every tick in @taken { 0 <= tick <= @tick })
    and every i in 1..@taken.size { @taken[i - 1] > @taken[i] }
}

pub type BadAcknowledgment =
  | damaged
  // It's of this tick, which is later than the last one sent.
  | not_yet_sent(Int)
  // It doesn't agree with what was sent, as if it came from another player's receiver.
  | mismatched

pub BadAcknowledgment is Shown {
  fn text(self) -> Text {
    match self {
      :damaged => "the acknowledgment is damaged"
      :not_yet_sent(tick) => "the acknowledgment is of tick {tick}, which hasn't been sent"
      :mismatched => "the acknowledgment doesn't agree with the packets that were sent"
    }
  }
}

pub fn Acknowledgment.to_bytes(self) -> List<u8> {
  proved require @is_well_formed()
  claim never panics

  var writer = bit_streams.start_writing()
  codes.write_natural(edit writer, @tick)
  write_bits(edit writer, u64(@mark), seals.mark_bits)
  codes.write_natural(edit writer, @taken.size)

  var later = @tick
  for tick in @taken {
    codes.write_natural(edit writer, later - tick)
    later = tick
  }

  seals.seal(:acknowledgment, bit_streams.finish_writing(writer))
}

pub fn Acknowledgment.from_bytes(bytes: [u8]) -> Acknowledgment fails BadAcknowledgment {
  claim if succeeds { result.is_well_formed() }

  body = seals.unseal(:acknowledgment, bytes) else fail :damaged
  read_body(body) catch _ { fail :damaged }
}

fn read_body(body: [u8]) -> Acknowledgment fails BadCode {
  claim if succeeds { result.is_well_formed() }

  var reader = bit_streams.start_reading(body)
  tick = codes.read_natural(edit reader)
  mark = u32(read_bits(edit reader, seals.mark_bits))
  count = codes.read_natural(edit reader)
  if count > max_tracked { fail BadCode {} }

  var taken = List<Int>(), later = tick
  for _ in 0..count {
    // A list that's too long is refused without being read.
    invariant taken.size <= max_tracked
    invariant later == (taken.last() else tick)

    gap = codes.read_natural(edit reader)
    is_repeated = gap == 0 and not taken.is_empty()
    if is_repeated or gap > later { fail BadCode {} }
    later -= gap
    taken.push(later)
  }

  bit_streams.finish_reading(edit reader)
  Acknowledgment { tick, mark, taken }
}
