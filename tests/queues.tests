// Plays queues that are linked from old to new, and that die faster than one chain can be removed.

import random
import /core/samples { Thing, ship, world }
import /core/snapshots { Snapshot }
import /snappack { Priority }
import ./arena { size_and_checksum_sums }
import ./games { Game }
import ./linked_lists { queue }
import ./links { Link }

// The ids up to `still` never change. Ten pieces join the queue on each tick, and last for 100.
fn queue_world(still: Int, tick: Int) -> Snapshot {
  (first, last) = (first_living(still, tick), still + 10 * tick)
  things = List.filled_by(still, i => Thing { id: i + 1, kind: 0, values: [5, 0] })
    + queue(Thing { id: first, kind: 0, values: [5] }, last - first + 1)

  Game { kinds: [[:signed_bits(20), :reference]] }.world(tick, things)
}

fn first_living(still: Int, tick: Int) -> Int { still + 1 + 10 * max(0, tick - 100) }

test "a queue's dead pieces don't pile up on a slow link, and its new ones keep coming" {
  set_time_limit(300s)
  (still, round_trip) = each((5000, 24), (2000, 40))
  is_lossy = each(false, true)
  var link = Link.new(queue_world(still, 0), :sender, round_trip, budget: 200), living = 0
  for tick in 1..=2000 {
    is_lost = is_lossy and tick % 10 == 0
    _ = link.send(queue_world(still, tick), [], if is_lost { :lost } else { :acknowledged })

    front = link.held.position_for(first_living(still, tick))
    expect front - still <= 2000
    if tick > 1000 { living += link.held.count() - front }
  }

  expect living >= 400 * 1000
}

test "a cut queue gives exactly these bytes" {
  set_time_limit(300s)
  var link = Link.new(queue_world(5000, 0), round_trip: 24, budget: 200), packets = List<List<u8>>()
  for tick in 1..=2000 { packets.push(link.send(queue_world(5000, tick)).packet) }

  expect size_and_checksum_sums(packets) == (398_861, 4_280_492_837_261)
}

test "on a faster link, the player has just that queue after every packet" {
  set_time_limit(300s)
  var link = Link.new(queue_world(5000, 0), round_trip: 6, budget: 200)
  for tick in 1..=2000 {
    current = queue_world(5000, tick)
    _ = link.send(current)
    expect link.held == current
  }
}

// Each piece refers to the next, and these are the ways that a queue may differ from that.
type Shape =
  | plain
  // A piece also refers to the one after the next.
  | skipping
  // A piece only gets its reference halfway through its life.
  | linked_late
  // Every other piece refers back, which makes small cycles.
  | paired
  // There are two queues, whose ids alternate.
  | twin
  // A piece also refers to the player's ship.
  | owned
  // The last piece refers to the ship.
  | trailing
  // A keeper refers to the last piece.
  | kept

type Pace = Int where 1 <= it <= 2
type Life = Int where 5 <= it <= 30
type Budget = Int where 48 <= it <= 56
type RoundTrip = Int where 1 <= it <= 100

// It gains `pace` pieces a tick, which last for `life` ticks.
data Queue { shape: Shape, pace: Pace, life: Life }

const own_ship = 1
const first_piece = 100

fn Queue.ends(self, tick: Int) -> (Int, Int) {
  (first_piece + @pace * max(0, tick - @life), first_piece + @pace * tick)
}

// The ship aims at another object on every tick.
fn Queue.at(self, tick: Int) -> Snapshot {
  (first, last) = @ends(tick)
  var things: List<Thing> = [
    ship(own_ship, target: 3 + tick % 90, heading: tick % 256),
    ship(2, target: if @shape == :kept { last } else { 0 }),
  ]

  for id in 3..93 { things.push(ship(id)) }
  for id in first..=last {
    next = match @shape {
      :linked_late if 2 * (last - id) < @pace * @life => 0
      :twin => id + 2
      :trailing if id == last => own_ship
      else => id + 1
    }

    other = match @shape {
      :skipping => id + 2
      :paired if id % 2 == 1 and id > first => id - 1
      :owned => own_ship
      else => 0
    }

    things.push(
      ship(id, if next <= last { next } else { 0 }, if other <= last { other } else { 0 })
    )
  }

  world(tick, things)
}

test "however a queue is linked, and whatever the round trip, its dead stay few" (
  drawn: Queue,
  round_trip: RoundTrip,
  budget: Budget,
  level: u8,
  loss_seed: Int?,
) {
  var link = Link.new(drawn.at(0), :sender, round_trip, budget), rng = random.new(loss_seed else 0)
  var last_arrival = 0, last_update = 0
  for tick in 1..=700 {
    (first, last) = drawn.ends(tick)
    priorities = List.filled_by(last - first + 1, i => Priority { id: first + i, level })
      + [Priority { id: own_ship, level: 65_535 }]
    is_lost = loss_seed is not none and rng.chance(0.1)
    current = drawn.at(tick)
    _ = link.send(current, priorities, if is_lost { :lost } else { :acknowledged })

    held = link.held
    expect held.position_for(first) - held.position_for(first_piece) <= 300
    if held.position_for(first) < held.count() { last_arrival = tick }
    if held.find(own_ship) == current.find(own_ship) { last_update = tick }

    // Nothing can be sent while 64 packets are in flight.
    pause = max(0, round_trip - 64)
    expect tick - last_update <= pause + 20
    expect tick - last_arrival <= pause + 200
  }
}

// A long chain leads to ship 1, and dies at tick 1, except that its last piece lives until
// `last_death`. Ships 2 and 3 come at tick 2, and ship 1 refers to ship 2. From tick 30, all three
// aim at ship 4. Returns the last ticks at which each was stale, and at which the chain was held.
fn stale_until(last_death: Int, is_cycle: Bool = false) -> ([Int; 3], Int) {
  chain =
    List.filled_by(1000, i => ship(11 + i, 10 + i, if is_cycle and i == 0 { 1010 } else { 0 }))
  var link = Link.new(world(0, [ship(1), ship(4), ship(10, 1)] + chain), budget: 60)
  var ships_stale = [0; 3], chain_held = 0
  for tick in 1..=150 {
    aim = if tick < 30 { 0 } else { 4 }
    ships = [ship(1, aim, escort: 2), ship(2, aim), ship(3, aim), ship(4)]
    var things: List<Thing> = if tick == 1 { [ship(1), ship(4)] } else { copy ships }
    if tick < last_death { things.push(ship(10, 1)) }

    _ = link.send(world(tick, things))
    if link.held.has(11) { chain_held = tick }
    for i in 0..3 {
      if aim != 0 and link.held.find(i + 1) != ships[i].object() { ships_stale[i] = tick }
    }
  }

  (ships_stale, chain_held)
}

test "a growing pile holds back just the new objects that it leads to, and only while it lasts" {
  ([elder, led_to, unrelated], chain_held) = stale_until(20)
  expect elder == 0 and unrelated == 0
  expect 30 < led_to <= chain_held < 150
}

test "dead objects hold nothing back if they died all at once, or are stuck" {
  expect stale_until(1).0 == [0, 0, 0]
  expect stale_until(20, is_cycle: true) == ([0, 0, 0], 150)
}

// It's `queue_world`, with a second reference. The ship comes at tick `spawn`, and takes a new
// target on every 50th. The pieces after `last_unowned` refer to it.
fn queue_and_ship(tick: Int, spawn: Int, last_unowned: Int) -> Snapshot {
  (first, last) = (first_living(5000, tick), 5000 + 10 * tick)
  var pieces = queue(Thing { id: first, kind: 0, values: [5] }, last - first + 1)
  for edit piece in pieces {
    piece.values.push(if piece.id > last_unowned { own_ship } else { 0 })
  }

  var things = List.filled_by(4999, i => Thing { id: i + 2, kind: 0, values: [5, 0, 0] }) + pieces
  if tick >= spawn {
    things.insert(0, Thing { id: own_ship, kind: 0, values: [9 * tick, 2 + tick / 50, 0] })
  }

  Game { kinds: [[:signed_bits(20), :reference, :reference]] }.world(tick, things)
}

// Returns how far behind the ship is at worst, and the last tick at which that's over 4.
fn ship_lag(spawn: Int, last_unowned: Int) -> (Int, Int?) {
  var link = Link.new(queue_and_ship(0, spawn, last_unowned), round_trip: 40, budget: 320)
  var worst = 0, last_stale: Int? = none
  for tick in 1..=3000 {
    _ = link.send(queue_and_ship(tick, spawn, last_unowned), [
      Priority { id: own_ship, level: 65_535 },
    ])
    if tick < spawn { continue }

    held = link.held.find(own_ship) else panic("the ship didn't arrive at once")
    behind = tick - held.values[0] / 9
    worst = max(worst, behind)
    if behind > 4 { last_stale = tick }
  }

  (worst, last_stale)
}

test "a ship that spawns while a queue is being cut stands still, even at the highest level" {
  set_time_limit(300s)
  expect ship_lag(spawn: 1200, last_unowned: 17_000) == (78, 1327)
}

test "a ship that's older than the pile is never behind" {
  set_time_limit(300s)
  expect ship_lag(spawn: 1, last_unowned: 5010) == (0, none)
}
