// Worked examples of a sender and a receiver.

import /core/receivers { Receiver }
import /core/samples { Thing, things_in }
import /core/snapshots { Snapshot }
import /snappack { Encoded, Priority, Sender }
import ./arena { large, reasons, small, world }
import ./games { Game }
import ./link_ends { take_packet }
import ./links { Fate, Link }

fn nothing_dangles(held: Snapshot) -> Bool {
  things_in(held).all(thing => thing.values[3] == 0 or held.has(thing.values[3]))
}

fn fate(tick: Int, is_lossy: Bool) -> Fate {
  if is_lossy and tick % 10 == 0 { return :lost }
  if is_lossy and tick % 7 == 0 { :unanswered } else { :acknowledged }
}

test "joining takes about as many packets as it would with no lag" {
  is_lossy = each(false, true)
  things = List.filled_by(3000, i => small(i + 1, 100_000))
  var link = Link.new(world(0, []))
  for tick in 1..=(if is_lossy { 45 } else { 34 }) {
    sent = link.send(world(tick, things), [], fate(tick, is_lossy))
    expect is_lossy or link.held == sent.state
  }

  expect things_in(link.held) == things
}

fn match_at(tick: Int) -> Snapshot {
  world(tick, List.filled_by(1000, i => small(i + 1, if i < 500 { 9 * tick } else { 0 })))
}

test "in a match, nothing steps back or falls far behind" {
  (is_lossy, most_behind) = each((false, 4), (true, 10))
  priorities = List.filled_by(20, i => Priority { id: i + 1, level: 9 })
  var link = Link.new(match_at(0))
  for tick in 1..=600 {
    before = link.held
    _ = link.send(match_at(tick), priorities, fate(tick, is_lossy))
    if link.held.tick() < tick { continue }

    for i in 0..500 {
      value = link.held.object(i).values[0]
      expect value >= before.object(i).values[0]
      expect value >= 9 * (tick - if i < 20 { 0 } else { most_behind })
    }
  }
}

test "what came and went, or changed and changed back, is undone" {
  start = world(0, [small(1, 0)])
  var sender = Sender.new(start)
  there = sender.send(world(1, [small(1, 5), small(2, 7, 1)]), [], 1200)
  back = sender.send(world(2, [small(1, 0)]), [], 1200)
  expect there.deferred.is_empty() and back.deferred.is_empty()

  var in_order = Receiver.new(start)
  expect take_packet(edit in_order, there.packet).changed == [1, 2]
  last = take_packet(edit in_order, back.packet)
  expect last.changed == [1, 2] and last.world == world(2, [small(1, 0)])

  var reordered = Receiver.new(start)
  first = take_packet(edit reordered, back.packet)
  expect first.changed.is_empty() and first.world == last.world
  expect reordered.receive(there.packet) is none
  expect reordered.receive(back.packet) is none
}

// A packet holds just one of the three.
fn send_three(edit sender: Sender, tick: Int, budget: Int = 250) -> Encoded {
  priorities = [Priority { id: 1, level: 9 }, Priority { id: 2, level: 4 }]
  sender.send(world(tick, [large(1), large(2), large(3)]), priorities, budget)
}

test "a lost change competes again, and the loss adds to no delay" {
  var sender = Sender.new(world(0, [])), receiver = Receiver.new(world(0, []))
  expect send_three(edit sender, 1).state == world(1, [large(1)])

  second = send_three(edit sender, 2)
  expect reasons(second) == "1 in_flight 0, 3 no_room 2"
  expect second.state == world(2, [large(1), large(2)])
  expect sender.acknowledge(take_packet(edit receiver, second.packet).acknowledgment)
  expect sender.acknowledged() == world(2, [large(2)])

  (third, fourth) = (send_three(edit sender, 3), send_three(edit sender, 4))
  expect reasons(third) == "3 no_room 2" and reasons(fourth) == "1 in_flight 0"
  expect take_packet(edit receiver, third.packet).changed == [1]
  expect take_packet(edit receiver, fourth.packet).world == world(4, [large(1), large(2), large(3)])
}

test "any subset of the packets can be taken" {
  worlds: List<List<Thing>> = [
    [small(1, 0), small(2, 99_999, 1)],
    [small(2, 9, 3), small(3, 99_999)],
    [small(3, 9), small(4, 99_999, 3)],
    [small(1, 0), small(5, 99_999, 1)],
    [],
  ]

  (start, favorite) = (world(0, [small(1, 0)]), Priority { id: each(1..6), level: 9 })
  for budget in List.filled_by(49, i => 32 + i) + [1200] {
    var sender = Sender.new(start)
    all_sent = List.filled_by(5, i => sender.send(world(i + 1, worlds[i]), [favorite], budget))
    expect all_sent.all(sent => sent.packet.size <= budget)
    expect budget < 1200 or all_sent.all(sent => sent.deferred.is_empty())

    for subset in 0..32 {
      var receiver = Receiver.new(start)
      for i, sent in all_sent {
        if ((subset >> i) & 1) == 0 { continue }
        (held, current) = (take_packet(edit receiver, sent.packet).world, world(0, worlds[i]))
        expect nothing_dangles(held)
        for id in 1..=5 {
          expect sent.deferred.any(each => each.id == id) or held.find(id) == current.find(id)
        }
      }
    }
  }
}

fn chain(first: Int) -> List<Thing> {
  List.filled_by(1000, i => small(first + i, 5, if i == 0 { 0 } else { first + i - 1 }))
}

test "a long chain arrives on a lossy link, and so does its replacement" {
  var link = Link.new(world(0, []))
  for tick in 1..=299 {
    current = world(tick, chain(if tick <= 150 { 1000 } else { 3000 }))
    _ = link.send(current, [], fate(tick, true))
    expect nothing_dangles(link.held)
    expect tick % 150 != 149 or link.held == current
  }
}

test "a link recovers from a long silence" {
  is_lossy = each(false, true)
  var link = Link.new(world(0, []), round_trip: 1)
  for tick in 1..10_000 {
    _ = link.send(world(tick, [small(1, tick)]), [], if is_lossy { :lost } else { :unanswered })
  }

  expect reasons(link.send(world(10_000, [small(1, 10_000)]))) == "1 no_room 65"
  expect link.held == world(10_000, if is_lossy { [] } else { [small(1, 64)] })

  _ = link.send(world(10_001, [small(1, 10_001)]))
  expect link.held == world(10_001, [small(1, 10_001)])
}

test "while 64 packets are in flight, only what could have gone is no_room" {
  var sender = Sender.new(world(0, []))
  for tick in 1..=64 {
    expect sender.send(world(tick, [small(1, 5)]), [], 100).deferred.is_empty()
  }

  sent = sender.send(world(65, [small(1, 5), small(2, 5), large(3), small(4, 5, 3)]), [], 100)
  expect reasons(sent) == "1 in_flight 0, 2 no_room 1, 3 too_large 1, 4 blocked 1"
}

fn damaged_copies(bytes: [u8]) -> List<List<u8>> {
  flipped = List.filled_by(8 * bytes.size, bit => {
    var damaged = copy bytes
    damaged[bit / 8] ^= u8(1) << (bit % 8)
    damaged
  })

  flipped + List.filled_by(bytes.size, size => copy bytes[..size]) + [bytes + [0]]
}

test "whatever is refused or ignored changes nothing" {
  var sender = Sender.new(world(0, [])), receiver = Receiver.new(world(0, []))
  _ = send_three(edit sender, 1)
  var behind = copy sender
  packet = send_three(edit sender, 2).packet
  var undisturbed = copy sender

  for damaged in damaged_copies(packet) { expect receiver.receive(damaged) fails :bad_checksum }
  acknowledgment = take_packet(edit receiver, packet).acknowledgment
  for damaged in damaged_copies(packet) { expect receiver.receive(damaged) fails :bad_checksum }
  for damaged in damaged_copies(acknowledgment) {
    expect sender.acknowledge(damaged) fails :damaged
  }

  expect send_three(edit sender, 2) fails :tick_not_later
  expect send_three(edit sender, 3, budget: 1) fails :budget_too_small(12)
  expect sender.send(Game { kinds: [] }.world(3, []), [], 250) fails :different_schemas
  expect sender.acknowledge(acknowledgment)
  expect not sender.acknowledge(acknowledgment)

  expect undisturbed.acknowledge(acknowledgment)
  for tick in 3..=4 {
    expect send_three(edit sender, tick) == send_three(edit undisturbed, tick)
  }

  expect behind.acknowledge(acknowledgment) fails :not_yet_sent(2)
}

test "another player's acknowledgment is refused, if its packets or its world differ" {
  var sender = Sender.new(world(0, [])), other = Link.new(world(0, []))
  _ = sender.send(world(2, [small(1, 5)]), [], 100)
  _ = other.send(each(world(1, []), world(2, [small(1, 6)])))
  expect sender.acknowledge(other.returning[0].reply.bytes) fails :mismatched
}

test "32 bytes are enough at any ticks" {
  var link = Link.new(world(each(0, 1 << 62, Int.max_value() - 1), []), budget: 32)
  _ = link.send(world(Int.max_value(), [large(1)]))
  expect link.held.tick() == Int.max_value()
}

// Object 1 changes on every tick, at the highest level, so the others only go by jumping the queue.
fn ticks_of_jumps(fate_at: fn(Int) -> Fate) -> List<Int> {
  var link = Link.new(world(0, []), budget: 250), ticks = List<Int>()
  for tick in 1..=300 {
    var things = List.filled_by(20, i => large(i + 1))
    things[0].values = List.filled(20, tick << 50)
    sent = link.send(world(tick, things), [Priority { id: 1, level: 65_535 }], fate_at(tick))
    if sent.packet.size > 32 and sent.deferred[0].id == 1 { ticks.push(tick) }
  }

  ticks
}

test "one change jumps the queue in each period, even if its first packet is lost or has no room" {
  expect ticks_of_jumps(_ => :acknowledged) == [128, 256]
  expect ticks_of_jumps(tick => if tick % 128 == 0 { :lost } else { :acknowledged })
    == [128, 135, 256, 263]
  expect ticks_of_jumps(tick => if tick < 140 { :unanswered } else { :acknowledged }) == [146, 256]
}
