// Plays worlds whose references keep changing, and tests that nothing starves or piles up.

import /core/samples { Thing }
import /core/schemas { Kind, Schema }
import /core/snapshots { Snapshot }
import /snappack { Priority }
import ./link_ends { Way }
import ./links { Faults, Link }

const door = 2

const kinds: List<Kind> = [
  Kind { fields: [:signed_bits(20), :signed_bits(20), :signed_bits(20), :reference] },
  Kind { fields: List.filled(6, :signed_bits(32)) },
]

// The world at one tick. It always has a door, which is large and has the lowest level.
data Scene {
  tick: Int,
  things: List<Thing> = [Thing { id: door, kind: 1, values: List.filled(6, 1_000_000_000) }],
  priorities: List<Priority> = [],
}

fn Scene.add_listed(edit self, id: Int, take values: List<Int>, level: u16 = 3) {
  @things.push(Thing { id, kind: 0, values })
  @priorities.push(Priority { id, level })
}

// Adds pieces that each refer to the one before, and an owner that refers to the last.
fn Scene.add_chain(edit self, owner: Int, first: Int, length: Int, level: u16 = 3) {
  for id in first..first + length {
    previous = if id == first { 0 } else { id - 1 }
    @things.push(Thing { id, kind: 0, values: [100_000, 100_000, 100_000, previous] })
  }

  @add_listed(owner, [@tick, 0, 0, first + length - 1], level)
}

fn Scene.world(self) -> Snapshot {
  Snapshot.new(Schema.new(kinds), @tick, @things.map(thing => thing.object()))
}

fn empty_world() -> Snapshot { Snapshot.empty(Schema.new(kinds)) }

test "turrets whose shots last one tick all stay fresh, whatever their ids" {
  first_owner = each(10_000_000, 10)
  var link = Link.new(empty_world(), each(Way.all), round_trip: 6)
  for tick in 1..=900 {
    var scene = Scene { tick }
    for n in 0..200 { scene.add_chain(first_owner + n, 1000 + 200 * tick + n, 1) }
    _ = link.send(scene.world(), scene.priorities)
    expect link.held.count() <= 1000
    if tick < 600 { continue }

    expect link.held.has(door)
    for n in 0..200 {
      expect link.held.find(first_owner + n) is some(owner) and owner.values[0] >= tick - 300
    }
  }
}

test "a long path that keeps being replaced holds up nothing else" {
  var link = Link.new(empty_world(), each(Way.all), round_trip: 1)
  for tick in 1..=300 {
    var scene = Scene { tick }
    scene.add_chain(1, 1000 + 100 * tick, 100)
    _ = link.send(scene.world(), scene.priorities)
    expect link.held.count() <= 500
    expect tick < 30 or link.held.has(door)
  }
}

test "a long path arrives once it stops being replaced" {
  var link = Link.new(empty_world(), each(Way.all), round_trip: 1)
  for tick in 1..=100 {
    var scene = Scene { tick }
    scene.add_chain(1, 1000 + 100 * min(tick, 50), 100)
    _ = link.send(scene.world(), scene.priorities)
    expect tick < 70 or link.held == scene.world()
  }
}

test "a trail on a slow link doesn't hold up the door" {
  var link = Link.new(empty_world(), each(Way.all), round_trip: 18, budget: 200)
  for tick in 1..=1200 {
    var scene = Scene { tick }
    scene.add_chain(1, 1000 + tick, 60)
    _ = link.send(scene.world(), scene.priorities)
    expect tick < 900 or link.held.has(door)
  }
}

test "a long path arrives through a crowd that keeps moving" {
  var link = Link.new(empty_world(), each(Way.all), round_trip: 1)
  for tick in 1..=200 {
    var scene = Scene { tick }
    scene.add_chain(1, 1000, 1000)
    for id in 5000..5500 {
      scene.add_listed(id, [100 * tick, 100 * tick, 100 * tick, 0])
    }

    _ = link.send(scene.world(), scene.priorities)
    expect tick < 150 or link.held.count() == 1502
  }
}

test "the door arrives though the world grows faster than packets can carry it" {
  // The door only just fits, and a sender's packets have four more bytes of frame.
  (way, budget) = each((Way.encode, 40), (Way.sender, 44))
  var link = Link.new(empty_world(), way, round_trip: 1, budget: budget)
  for tick in 1..=300 {
    var scene = Scene { tick }
    for id in 1000..1000 + 4 * tick { scene.add_listed(id, [100_000, 100_000, 100_000, 0]) }
    _ = link.send(scene.world(), scene.priorities)
    expect tick < 300 or link.held.has(door)
  }
}

type Few = Int where 1 <= it <= 4
type ChainLength = Int where 1 <= it <= 12
type Shift = Int where 0 <= it <= 12
type LowLevel = u16 where it <= 3
type SmallBudget = Int where 80 <= it <= 120

// Some owners with a chain each. On every tick, a chain's ids move up by `shift`.
data Squad { count: Few, length: ChainLength, shift: Shift, level: LowLevel, has_low_ids: Bool }

// A small budget always holds an owner and three pieces.
fn Squad.must_arrive(self) -> Bool { @length <= 3 or @shift == 0 }

// How many round trips an object may wait. Twelve owners that each fill a packet, at four times its
// weight, account for half of them.
const patience = 96

test "whatever the others do, all that can arrive stays fresh, and the dead don't pile up" (
  squads: [Squad; 3],
  budget: SmallBudget,
  is_slow: Bool,
  drawn_faults: Faults,
) {
  faults = each(Faults {}, drawn_faults)
  round_trip = if is_slow { 2 } else { 1 }
  var link = Link.new(empty_world(), each(Way.all), round_trip, budget, faults)
  longest_wait = patience * link.longest_lag()
  for tick in 1..=2 * longest_wait {
    var scene = Scene { tick }, owed = List<Int>()
    for squad in squads {
      for _ in 0..squad.count {
        n = scene.priorities.size
        owner = n + if squad.has_low_ids { 10 } else { 10_000_000 }
        scene.add_chain(owner, 1000 + 20_000 * n + squad.shift * tick, squad.length, squad.level)
        if squad.must_arrive() { owed.push(owner) }
      }
    }

    _ = link.send(scene.world(), scene.priorities)
    expect link.held.count() <= 3 * scene.things.size
    if tick < longest_wait { continue }

    expect link.held.has(door)
    for id in owed {
      expect link.held.find(id) is some(owner) and owner.values[0] >= tick - longest_wait
    }
  }
}

test "the longest wait ends, whatever the others' number and level, and however ticks are spaced" (
  growth: Few,
  level: u16,
  round_trip: Few,
  start: u16,
  spacing: Few,
  drawn_faults: Faults,
) {
  faults = each(Faults {}, drawn_faults)
  var link = Link.new(empty_world(), each(Way.all), round_trip, budget: 44, faults: faults)
  lag = link.longest_lag()

  // The objects that are as old as the door go two to a packet. After that, it has waited longest.
  steps_to_lead = lag * (2 + (growth * lag).ceil_div(2))
  for step in 1..=steps_to_lead + 150 / spacing {
    var scene = Scene { tick: Int(start) + spacing * step }
    for id in 1000..1000 + growth * step {
      scene.add_listed(id, [100_000, 100_000, 100_000, 0], level)
    }

    _ = link.send(scene.world(), scene.priorities)
    expect spacing * (step - steps_to_lead) < 128 or link.held.has(door)
  }
}
