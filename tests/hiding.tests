// Worked examples of hiding objects from a player.

import random
import /core/receivers { Receiver }
import /core/samples { Thing, things_in }
import /snappack { Deferred, Priority, Sender, encode }
import ./arena { large, reasons, small, world }
import ./link_ends { take_packet }
import ./links { Fate, Link }

fn lossy(tick: Int) -> Fate {
  if tick % 10 == 0 { :lost } else { :acknowledged }
}

test "an object that was never seen is neither carried nor deferred" {
  shared_world = world(1, [small(1, 5), small(2, 7, 1), small(3, 9)])
  hidden: List<Int> = each([2, 3], [3, 99, 2, 0, 3, -1], [])
  seen = if hidden.is_empty() { shared_world } else { world(1, [small(1, 5)]) }

  var link = Link.new(world(0, [])), other = Sender.new(world(0, []))
  sent = link.send(shared_world, hidden: hidden)
  expect sent.packet == other.send(seen, [], 1200).packet
  expect link.held == seen and sent.deferred.is_empty()
}

test "an object goes out of sight, and comes back as it is then" {
  told: List<List<Int>> = [[1, 2], [2], [], [2]]
  var sender = Sender.new(world(0, [])), receiver = Receiver.new(world(0, []))
  for tick in 1..=4 {
    current = world(tick, [small(1, 5), small(2, tick)])
    hidden: List<Int> = if tick is 2 | 3 { [2] } else { [] }
    sent = sender.send_hiding(current, [], 1200, hidden)
    taken = take_packet(edit receiver, sent.packet)
    expect taken.world == if hidden.is_empty() { current } else { world(tick, [small(1, 5)]) }
    expect taken.changed == told[tick - 1] and sent.deferred.is_empty()
    expect sender.acknowledge(taken.acknowledgment)
    expect sent.state == taken.world and sender.acknowledged() == taken.world
  }
}

test "an object can be hidden and shown while it's in flight" {
  things = [small(1, 5), small(2, 7)]
  hidden: List<List<Int>> = [[], [2], []]
  var sender = Sender.new(world(0, [])), receiver = Receiver.new(world(0, []))
  subset = each(1..8)
  for i in 0..3 {
    sent = sender.send_hiding(world(i + 1, things), [], 1200, hidden[i])
    expect sent.deferred.is_empty()
    if ((subset >> i) & 1) == 0 { continue }

    held = take_packet(edit receiver, sent.packet).world
    expect things_in(held) == things.first_items(if i == 1 { 1 } else { 2 })
  }
}

test "fog falls over several packets" {
  things = List.filled_by(3000, i => small(i + 1, 5))
  hidden = things[10..].map(thing => thing.id)
  var link = Link.new(world(0, things), budget: 100)
  for tick in 1..=45 {
    sent = link.send(world(tick, things), [], lossy(tick), hidden: hidden)
    expect things_in(link.held).first_items(10) == things[..10]
    if tick == 1 {
      left = hidden.filter(id => link.held.has(id))
      expect 0 < left.size < hidden.size
      expect sent.deferred == left.map(id => Deferred { id, packets_missed: 1, reason: :no_room })
    }

    expect tick < 45 or (link.held.count() == 10 and sent.deferred.is_empty())
  }
}

test "nothing leaks about a hidden object's kind or values, or that it exists" {
  hidden = List.filled_by(500, i => 2 * i + 2)
  var links = List.filled(3, Link.new(world(0, [])))
  for tick in 1..=300 {
    odd = hidden.map(id => small(id - 1, 9 * tick))
    expected = links[2].send(world(tick, odd), [], lossy(tick))
    for i, even in [hidden.map(id => small(id, tick)), hidden.map(large)] {
      expect links[i].send(world(tick, odd + even), [], lossy(tick), hidden: hidden) == expected
    }
  }
}

test "an object that's hidden in a silence leaves once that ends" {
  var link = Link.new(world(0, []), round_trip: 1)
  for tick in 1..=64 {
    _ = link.send(world(tick, [small(1, tick)]), [], :unanswered)
  }

  expect reasons(link.send(world(65, [small(1, 65)]), hidden: [1])) == "1 no_room 1"
  expect link.held == world(65, [small(1, 64)])
  expect link.send(world(66, [small(1, 66)]), hidden: [1]).deferred.is_empty()
  expect link.held == world(66, [])
}

test "hiding gives the packets that a death would, whether or not it has a level" {
  var priorities: List<Priority> = [Priority { id: 1, level: 4 }, Priority { id: 60, level: 9 }]
  if each(false, true) { priorities.push(Priority { id: 30, level: 0 }) }

  doomed = List.filled_by(40, i => small(21 + i, 5, if i % 2 == 0 { 1 } else { 20 + i }))
  var hiding = Link.new(world(0, doomed + [small(1, 0)]), budget: 24)
  var dying = copy hiding
  for tick in 1..=30 {
    living = List.filled_by(20, i => small(i + 1, tick))
    hidden = doomed.map(thing => thing.id)
    expect hiding.send(world(tick, living + doomed), priorities, lossy(tick), hidden: hidden)
      == dying.send(world(tick, living), priorities, lossy(tick))
  }
}

test "a new reference to a hidden object waits until that's shown, and other changes go on" {
  start: List<Thing> = each([], [small(1, 5), small(2, 5)])
  things = [small(1, 6), small(2, 7, 1), small(3, 8, 2), small(4, 9)]
  var link = Link.new(world(0, start), round_trip: 1)
  sent = link.send(world(1, things), hidden: [1])
  expect reasons(sent) == if start.is_empty() { "2 blocked 1, 3 blocked 1" } else { "2 blocked 1" }
  expect link.held.has(4) and not link.held.has(1)

  expect link.send(world(2, things)).deferred.is_empty()
  expect link.held == world(2, things)
}

test "a hidden object stays as it was last seen, until the objects that refer to it let go" {
  var link = Link.new(world(0, [small(1, 0), small(2, 0, 1)]), round_trip: each(1, 6))
  for tick in 1..=3 {
    sent = link.send(world(tick, [small(1, tick), small(2, tick, 1)]), hidden: [1])
    expect reasons(sent) == "1 blocked {tick}"
    expect link.held == world(tick, [small(1, 0), small(2, tick, 1)])
  }

  var both_hidden = copy link
  _ = both_hidden.send(world(4, [small(1, 4), small(2, 4, 1)]), hidden: [1, 2])
  expect both_hidden.held == world(4, [])

  _ = link.send(world(4, [small(1, 4), small(2, 4)]), hidden: [1])
  expect link.held == world(4, [small(2, 4)])
}

test "the level of an object that was never seen makes no difference" {
  start = world(0, List.filled_by(100, i => small(i + 1, 0)))
  living = List.filled_by(50, i => small(i + 1, 9))
  unlisted = living.map(thing => Priority { id: thing.id, level: 1 })
  listed = unlisted + [Priority { id: 200, level: each(0, 9, 65_535) }]

  var plain = Sender.new(start), hiding = Sender.new(start), absent = Sender.new(start)
  expected = plain.send(world(1, living), unlisted, 32)
  expect hiding.send_hiding(world(1, living + [small(200, 5)]), listed, 32, [200]) == expected
  expect absent.send(world(1, living), listed, 32) == expected
  expect encode(start, [], world(1, living), listed, 32)
    == encode(start, [], world(1, living), unlisted, 32)
}

test "a ship freezes while it aims at a hidden one from a field of its own" {
  var link = Link.new(world(0, [small(1, 0), small(2, 0)]))
  for tick in 1..=30 {
    current = world(tick, [small(1, 9 * tick, if tick < 10 { 0 } else { 2 }), small(2, 9 * tick)])
    is_cloaked = 10 <= tick <= 19
    sent = link.send(current, hidden: if is_cloaked { [2] } else { [] })
    expect reasons(sent) == if is_cloaked { "1 blocked {tick - 9}" } else { "" }
    expect link.held.object(0).values[0] == 9 * if is_cloaked { 9 } else { tick }
  }
}

test "a ship flies on if its aim is an object of its own" {
  var link = Link.new(world(0, [small(1, 0), small(2, 0), small(3, 1)]))
  for tick in 1..=40 {
    things = [small(1, 9 * tick), small(2, 9 * tick), small(3, 1, if tick < 10 { 0 } else { 2 })]
    is_cloaked = 10 <= tick <= 19
    sent = link.send(world(tick, things), hidden: if is_cloaked { [2, 3] } else { [] })
    expect things_in(link.held) == things.first_items(if is_cloaked { 1 } else { 3 })
    expect sent.deferred.is_empty()
  }
}

test "with such aims, the player has just what's visible, however ships aim and cloak" (seed: Int) {
  var rng = random.new(seed), link = Link.new(world(0, []))
  var targets = List.filled(10, 0), cloaked = List<Int>()
  for tick in 1..=40 {
    targets[rng.below(10)] = rng.below(11)
    if rng.chance(0.2) { cloaked = List.filled_by(3, _ => 1 + rng.below(10)) }

    ships = List.filled_by(10, i => small(i + 1, 9 * tick))
    aims = List.filled_by(10, i => small(i + 101, 1, targets[i]))
    hidden_aims = aims.filter(aim => cloaked.has(aim.id - 100) or cloaked.has(aim.values[3]))
    hidden = cloaked + hidden_aims.map(aim => aim.id)
    expect link.send(world(tick, ships + aims), hidden: hidden).deferred.is_empty()
    expect things_in(link.held) == (ships + aims).filter(thing => not hidden.has(thing.id))
  }
}
