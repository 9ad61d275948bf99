import ./core/packets { decode }
import ./core/samples { Thing, marker, planet, rock, ship, things_in, world }
import ./core/schemas { Schema }

fn holding(things: [Thing]) -> Encoded {
  Encoded { packet: [], deferred: [], state: world(0, things) }
}

// Encodes the next packet for a player who has acknowledged this one.
fn Encoded.next(self, current: Snapshot, priorities: [Priority], budget: Int) -> Encoded {
  encode(@state, @deferred, current, priorities, budget)
}

fn Encoded.deferred_ids(self) -> List<Int> { @deferred.map(each => each.id) }

// Has room for the creation of one planet, and not for two.
const one_planet = 32

test "with room to spare, the player gets the whole world" {
  baseline = holding([rock(1), rock(2), marker(3)])
  current = world(1, [rock(1, x: 4), ship(3, target: 4), planet(4)])
  encoded = baseline.next(current, [], each(1200, Int.max_value()))
  expect encoded.deferred_ids().is_empty() and encoded.state == current
  expect decode(baseline.state, encoded.packet).snapshot == current
}

test "a call that can't give a packet says why" {
  expect holding([]).next(world(0, []), [], 100) fails :tick_not_later
  expect holding([]).next(Snapshot.new(Schema.new([]), 1, []), [], 100) fails :different_schemas
  expect holding([]).next(world(1, []), [], each(Int.min_value(), 0, 6)) fails :budget_too_small(7)
  expect holding([]).next(world(1, [rock(1)]), [], 7).packet.size == 7

  twice = List.filled(2, Deferred { id: 1, packets_missed: 1, reason: :no_room })
  expect encode(world(0, []), twice, world(1, []), [], 100) fails :waiting_out_of_order
}

test "the longest delay and the highest priority don't overflow" {
  waiting = [Deferred { id: 1, packets_missed: u32.max_value(), reason: :too_large }]
  priorities = [Priority { id: 1, level: u16.max_value() }]
  expect encode(world(0, []), waiting, world(1, [rock(1)]), priorities, 7).deferred == waiting
}

test "the highest priority goes first, however the list is written" {
  current = world(1, [planet(1), planet(2), planet(3)])
  pairs: List<(Int, u16)> =
    each([(2, 1)], [(3, 5), (99, 9), (2, 6), (-1, 9), (1, 5)], [(1, 5), (2, 0), (2, 6), (2, 1)])

  priorities = pairs.map(((id, level)) => Priority { id, level })
  expect holding([]).next(current, priorities, one_planet).deferred_ids() == [1, 3]
}

test "a removal has the highest priority, unless it's given one" {
  (baseline, current) = (holding([rock(1), rock(2)]), world(1, [rock(2, x: 128)]))
  moved = Priority { id: 2, level: 7 }
  expect baseline.next(current, [moved], 10).deferred_ids() == [2]
  expect baseline.next(current, [moved, Priority { id: 1, level: 6 }], 10).deferred_ids() == [1]
}

test "an object that has waited overtakes one that keeps changing" {
  var acked = holding([])
  for tick in 1..=4 {
    current = world(tick, [planet(1), planet(10 + tick)])
    acked = acked.next(current, [Priority { id: 10 + tick, level: 3 }], one_planet)
    (id, missed) = if tick < 4 { (1, tick) } else { (14, 1) }
    expect acked.deferred == [Deferred { id, packets_missed: u32(missed), reason: :no_room }]
  }
}

fn ships_in_line(count: Size, last_target: Int) -> List<Thing> {
  List.filled_by(count, i => ship(i + 1, target: if i + 1 < count { i + 2 } else { last_target }))
}

test "a long chain of references arrives over many packets, and leaves again" {
  var acked = holding([])
  for things in [ships_in_line(100, 0), []] {
    for _ in 0..40 {
      acked = acked.next(world(acked.state.tick() + 1, things), [], 24)
    }

    expect things_in(acked.state) == things
  }
}

test "a cycle that's too large waits for a larger budget, and holds up nothing else" {
  things = ships_in_line(100, 1) + [rock(500)]
  first = holding([]).next(world(1, things), [], 100)
  expect things_in(first.state) == [rock(500)]
  expect first.deferred.count(each => each.reason == :too_large) == 100
  expect things_in(first.next(world(2, things), [], 1200).state) == things
}

// The player holds these things, whose changes have level 0 and have all missed so many packets.
// The new world also has planet 500, which is far more important, and fills most of a packet.
fn compete(before: [Thing], packets_missed: u32, now: [Thing]) -> Snapshot {
  waiting = before.map(it => Deferred { id: it.id, packets_missed, reason: :no_room })
  var priorities = before.map(it => Priority { id: it.id, level: 0 })
  priorities.push(Priority { id: 500, level: u16.max_value() })
  encode(world(0, before), waiting, world(1, now + [planet(500)]), priorities, 30).state
}

test "a dead cycle goes first once it has missed a packet and takes over half the budget" {
  expect compete(ships_in_line(30, 1), 1, []).count() == 0
  expect compete(ships_in_line(30, 1), 0, []).has(500)
  expect compete(ships_in_line(10, 1), 1, []).has(500)
}

test "a dead cycle that's held up doesn't hurry the new needs of its holder" {
  before = ships_in_line(30, 1) + [ship(40, target: 1)]
  expect compete(before, 8, [ship(40, 41, 42), planet(41), planet(42)]).has(500)
}
