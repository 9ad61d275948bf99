import ./packets { SenderFrame }
import ./samples { Thing, rock, ship, things_in, world }

fn packet(baseline: Snapshot, tick: Int, things: [Thing]) -> List<u8> {
  current = world(tick, things)
  frame = SenderFrame { tick, is_tracked: true }
  packets.write_sender_packet(baseline, frame, baseline.changes_to(current))
}

test "a packet is read against its baseline, and leaves the other objects as they last were" {
  var receiver = Receiver.new(world(0, []))
  _ = receiver.receive(packet(world(0, []), 1, [rock(1, x: 5)]))
  _ = receiver.receive(packet(world(0, []), 3, [rock(1, x: 6), rock(2)]))

  last = packet(world(1, [rock(1, x: 5)]), 5, [rock(1, x: 7)])
  taken = receiver.receive(last) else panic("it was ignored")
  expect things_in(taken.world) == [rock(1, x: 7), rock(2)] and taken.changed == [1]
  expect Acknowledgment.from_bytes(taken.acknowledgment).taken == [5, 3]
}

test "a packet for a baseline that the player never held is refused" {
  var receiver = Receiver.new(world(5, []))
  tick = each(4, 6)
  expect receiver.receive(packet(world(tick, []), 9, [])) fails :wrong_baseline(_)
  expect receiver.receive(packet(world(5, [rock(1)]), 9, [rock(1)])) fails :bad_checksum
  expect receiver == Receiver.new(world(5, []))
}

test "a forged packet is refused if it would leave a reference dangling in the player's world" {
  start = world(0, [rock(1)])
  var receiver = Receiver.new(start)
  _ = receiver.receive(packet(start, 1, [rock(1), ship(2, target: 1)]))
  expect receiver.receive(packet(start, 2, [])) fails :malformed
}

test "forged packets can't make a receiver remember more than a sender could" {
  start = world(0, [])
  var receiver = Receiver.new(start)
  for tick in 1..=128 {
    _ = receiver.receive(packet(start, tick, [rock(1, x: tick)]))
  }

  expect receiver.receive(packet(start, 129, [rock(1)])) fails :malformed
}
