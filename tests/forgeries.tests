// Acknowledgments that a cheat has altered, and given true checksums.

import /core/acknowledgments { Acknowledgment }
import /core/bit_streams
import /core/codes
import /core/receivers { Receiver, Taken }
import /core/seals
import /snappack { Sender }
import ./arena { small, world }
import ./link_ends { take_packet }

// Returns the same acknowledgment with another list, which needn't be one that a receiver gives.
fn forged(bytes: [u8], listed: [Int]) -> List<u8> {
  Acknowledgment { tick, mark, .. } = Acknowledgment.from_bytes(bytes)
  var writer = bit_streams.start_writing(), later = tick
  codes.write_natural(edit writer, tick)
  bit_streams.write_bits(edit writer, u64(mark), seals.mark_bits)
  codes.write_natural(edit writer, listed.size)
  for earlier in listed {
    codes.write_natural(edit writer, later - earlier)
    later = earlier
  }

  seals.seal(:acknowledgment, bit_streams.finish_writing(writer))
}

// The player takes every packet, and no acknowledgment arrives. Returns the last that's taken too.
fn silence(packets: Int) -> (Sender, Taken) {
  start = world(0, List.filled_by(2000, i => small(i + 1, 0)))
  var sender = Sender.new(start), receiver = Receiver.new(start), tick = 0
  loop {
    tick += 1
    sent = sender.send(world(tick, List.filled_by(2000, i => small(i + 1, 9 * tick))), [], 1200)
    expect sent.packet.size <= 1200
    taken = take_packet(edit receiver, sent.packet)
    if tick == packets { return (sender, taken) }
  }
}

fn down_from(tick: Size) -> List<Int> { List.filled_by(tick, i => tick - i) }

test "an acknowledgment that lists a tick twice is damaged, even if it's late" {
  var (sender, last) = silence(64)
  honest = last.acknowledgment
  forgeries = [forged(honest, [64] + down_from(64)), forged(honest, List.filled(1_000_000, 64))]
  for forgery in forgeries { expect sender.acknowledge(forgery) fails :damaged }

  expect sender.acknowledge(honest)
  expect sender.acknowledged() == last.world
  for forgery in forgeries { expect sender.acknowledge(forgery) fails :damaged }
}

test "an acknowledgment may list 128 ticks, and no more" {
  var (sender, last) = silence(200)
  honest = last.acknowledgment
  expect honest == forged(honest, down_from(128))
  expect sender.acknowledge(forged(honest, down_from(129))) fails :damaged
  expect sender.acknowledge(honest)
}
