// Acknowledgments that a cheat has altered, and given true checksums.

import /core/acknowledgments { Acknowledgment }
import /core/bit_streams
import /core/codes
import /core/seals
import ./in_flight { small, world }
import ./sessions { Session }

// Returns the same acknowledgment with another list, which needn't be one that a receiver gives.
fn forged(bytes: [u8], listed: [Int]) -> List<u8> {
  Acknowledgment { tick, mark, .. } = Acknowledgment.from_bytes(bytes)
  var writer = bit_streams.start_writing(), later = tick
  codes.write_natural(edit writer, tick)
  bit_streams.write_bits(edit writer, u64(mark), seals.mark_bits)
  codes.write_natural(edit writer, listed.size)
  for earlier in listed {
    codes.write_natural(edit writer, later - earlier)
    later = earlier
  }

  seals.seal(:acknowledgment, bit_streams.finish_writing(writer))
}

// The player takes every packet, and no acknowledgment arrives. Returns the last one too.
fn silence(packets: Int) -> (Session, List<u8>) {
  var session = Session.new(world(0, List.filled_by(2000, i => small(i + 1, 0))), round_trip: 1000)
  for tick in 1..=packets {
    _ = session.send(world(tick, List.filled_by(2000, i => small(i + 1, 9 * tick))))
  }

  (session, session.replies[packets - 1].taken.acknowledgment)
}

fn down_from(tick: Size) -> List<Int> { List.filled_by(tick, i => tick - i) }

test "an acknowledgment that lists a tick twice is damaged, even if it's late" {
  var (session, honest) = silence(64)
  forgeries = [forged(honest, [64] + down_from(64)), forged(honest, List.filled(1_000_000, 64))]
  for forgery in forgeries { expect session.sender.acknowledge(forgery) fails :damaged }

  expect session.sender.acknowledge(honest)
  expect session.sender.acknowledged() == session.held
  for forgery in forgeries { expect session.sender.acknowledge(forgery) fails :damaged }
}

test "an acknowledgment may list 128 ticks, and no more" {
  var (session, honest) = silence(200)
  expect honest == forged(honest, down_from(128))
  expect session.sender.acknowledge(forged(honest, down_from(129))) fails :damaged
  expect session.sender.acknowledge(honest)
}
