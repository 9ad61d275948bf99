// Plays lists of linked objects that die off while a crowd fills the packets. What a removal needs
// then grows as it waits, and it still has to arrive.

import /core/samples { Thing, kinds, marker, rock, ship, things_in }
import /core/snapshots { Snapshot }
import /snappack { Priority }
import ./games { Game }
import ./link_ends { Way }
import ./linked_lists { Linking, pieces }
import ./links { Faults, Link }

// This game adds a kind to the usual ones, which has the same fields as a ship.
const wreck = kinds.size

fn world(tick: Int, things: [Thing]) -> Snapshot {
  Game { kinds: kinds + [kinds[ship(1).kind]] }.world(tick, things)
}

// Rocks that all move on every tick. They're small, so they leave no room in a packet.
fn crowd(count: Size, tick: Int) -> List<Thing> {
  List.filled_by(count, i => rock(i + 1, x: i16.wrap(100 * tick)))
}

const first_piece = 1000

// The pieces from `start` up to `end`. They're ships, whose heading is 0.
fn stretch(start: Int, end: Int, linking: Linking) -> List<Thing> {
  pieces(Thing { id: first_piece + start, kind: ship(1).kind, values: [0] }, end - start, linking)
}

// Turns the first few pieces into wrecks, which keep their references.
fn wrecked(take things: List<Thing>, count: Int) -> List<Thing> {
  for edit thing in things[..count] { thing.kind = wreck }
  things
}

test "a trail's dead pieces don't pile up behind a crowd" {
  var link = Link.new(world(0, []), each(Way.all), round_trip: 1, budget: 40)
  for tick in 1..=1000 {
    trail = stretch(3 * max(0, tick - 200), 3 * tick, :backward)
    _ = link.send(world(tick, crowd(300, tick) + trail))
    expect link.held.count() <= 2 * 900
  }
}

test "a rope that burns away behind a crowd is gone in the end" {
  var link = Link.new(world(0, []), each(Way.all), round_trip: 1, budget: 40)
  for tick in 1..=600 {
    // It grows to 200 pieces. Then it loses three a tick, and the crowd moves for a while.
    rope = stretch((3 * (tick - 300)).clamp(0, 200), (tick - 50).clamp(0, 200), :both)
    current = world(tick, crowd(300, tick.clamp(300, 400)) + rope)
    _ = link.send(current)
    expect tick < 600 or link.held.count() == current.count()
  }
}

test "a trail whose pieces turn into wrecks doesn't pile up behind a crowd" {
  var link = Link.new(world(0, []), each(Way.all), round_trip: 1, budget: 60)
  for tick in 1..=1000 {
    gone = max(0, tick - 50)
    trail = wrecked(stretch(gone, tick, :backward), max(0, tick - 10) - gone)
    priorities = [Priority { id: first_piece + tick - 1, level: 100 }]
    _ = link.send(world(tick, crowd(300, tick) + trail), priorities)
    expect link.held.count() <= 2 * 350
  }
}

type Few = Int where 1 <= it <= 4
type Afterlife = Int where 0 <= it <= 20
type Level = u16 where 10 <= it <= 20
type Budget = Int where 26 <= it <= 32

// It gains `pace` pieces a tick. Each lasts for `life` ticks, and then a marker has its id for
// `afterlife` more.
data Trail { linking: Linking, pace: Few, life: Few, afterlife: Afterlife }

fn Trail.count_gone(self, tick: Int) -> Int { @pace * max(0, tick - @life - @afterlife) }

// What's left of its first `length` pieces. It may have wrecks in place of markers.
fn Trail.at(self, tick: Int, length: Int, has_wrecks: Bool = false) -> List<Thing> {
  (gone, ended) = (min(@count_gone(tick), length), (@pace * (tick - @life)).clamp(0, length))
  if has_wrecks {
    return wrecked(stretch(gone, length, @linking), ended - gone)
  }

  List.filled_by(ended - gone, i => marker(first_piece + gone + i))
    + stretch(ended, length, @linking)
}

// The pieces and most of the crowd have the level. The rest have level 0, and so do the dead.
fn priorities_for(things: [Thing], held: [Thing], level: Level) -> List<Priority> {
  important = things.filter(thing => thing.id <= 8 or thing.kind == ship(1).kind)
  important.map(thing => Priority { id: thing.id, level })
    + held.map(thing => Priority { id: thing.id, level: 0 })
}

test "however a trail is linked and ends, each dead piece leaves within the usual wait" (
  trail: Trail,
  level: Level,
  budget: Budget,
  drawn_faults: Faults,
) {
  var link = Link.new(
    world(0, []),
    each(Way.all),
    round_trip: 1,
    budget: budget,
    faults: each(Faults {}, drawn_faults),
  )

  // A packet holds at least three changes, and level 0 has one turn for every `level + 1` others.
  packets_per_turn = (10 + trail.pace * trail.life).ceil_div(3)
  longest_wait = link.longest_lag() * (level + 1) * packets_per_turn
  for tick in 1..=longest_wait + 150 {
    things = crowd(10, tick) + trail.at(tick, trail.pace * tick)
    acked = things_in(link.baseline)
    _ = link.send(world(tick, things), priorities_for(things, acked, level))

    oldest_allowed = first_piece + trail.count_gone(tick - longest_wait)
    expect things_in(link.held).all(thing => not first_piece <= thing.id < oldest_allowed)
  }
}

test "a long list that dies bit by bit leaves nothing behind, however long others go first" (
  trail: Trail,
  has_wrecks: Bool,
  level: u16,
  drawn_faults: Faults,
) {
  // The player gets the whole list, on a link that has no faults yet.
  var link = Link.new(world(0, []), each(Way.all), round_trip: 1, budget: 10_000)
  _ = link.send(world(1, crowd(40, 1) + trail.at(1, 200)), [])

  // A packet is now too small for the whole list, but holds four times what a round trip can add.
  link.faults = each(Faults {}, drawn_faults)
  link.budget = if has_wrecks { 20 + 28 * trail.pace * link.longest_lag() } else { 60 }
  for tick in 2..=300 {
    things = crowd(40, min(tick, 230)) + trail.at(tick, 200, has_wrecks)
    priorities = List.filled_by(200, i => Priority { id: first_piece + i, level: 0 })
      + List.filled_by(36, i => Priority { id: i + 1, level })

    _ = link.send(world(tick, things), priorities)
    expect tick < 300 or things_in(link.held) == things
  }
}
