// Pins the limits that README.md describes, and its advice on how to stay clear of them.

import /core/receivers { Receiver }
import /core/samples { Thing, things_in }
import /core/schemas { FieldType }
import /core/selection { Reason }
import /snappack { Priority, Sender }
import ./arena { small, small_world }
import ./games { Game }
import ./link_ends { Way, take_packet }
import ./linked_lists { Linking, pieces, queue }
import ./links { Link }

const fields: List<FieldType> = [
  :signed_bits(20),
  :signed_bits(20),
  :signed_bits(20),
  :reference,
  :reference,
]

// A list's first piece, without its references.
fn first(id: Int, kind: Int = 0) -> Thing { Thing { id, kind, values: [5, 5, 5] } }

// What the player holds after the last tick, and why each deferred id waits.
data Outcome { held: List<Thing>, deferred: List<(Int, Reason)> = [] }

// No packet is lost. It tries both ways, unless it's given one.
fn play(
  ticks: Int,
  things_at: fn(Int) -> List<Thing>,
  priorities: [Priority] = [],
  round_trip: Int = 1,
  way: Way? = none,
) -> Outcome {
  game = Game { kinds: [fields, fields] }
  var link = Link.new(game.world(0, []), way else each(Way.all), round_trip)
  for tick in 1..ticks { _ = link.send(game.world(tick, things_at(tick)), priorities) }

  last = link.send(game.world(ticks, things_at(ticks)), priorities)
  Outcome { held: things_in(last.state), deferred: last.deferred.map(it => (it.id, it.reason)) }
}

fn deferred_as(reason: Reason, things: [Thing]) -> List<(Int, Reason)> {
  things.map(thing => (thing.id, reason))
}

// The crowd moves, and the list grows, until this tick.
const last_busy_tick = 300

fn crowd(tick: Int) -> List<Thing> {
  place = 9 * min(tick, last_busy_tick)
  List.filled_by(500, i => Thing { id: i + 1, kind: 0, values: [place, place, place, 0, 0] })
}

fn growing_list(tick: Int, linking: Linking) -> List<Thing> {
  pieces(first(1000), min(tick, last_busy_tick), linking)
}

fn grow_behind_crowd(linking: Linking, listed: [Thing], way: Way? = none) -> Outcome {
  priorities = listed.map(thing => Priority { id: thing.id, level: 9 })
  play(400, tick => crowd(tick) + growing_list(tick, linking), priorities, round_trip: 6, way: way)
}

test "a cycle of new objects that grows behind a crowd becomes too large" {
  outcome = grow_behind_crowd(:both, crowd(400), :encode)
  expect outcome.held == crowd(400)
  expect outcome.deferred == deferred_as(:too_large, pieces(first(1000), 300, :both))
}

test "a sender serves that crowd soon enough for the cycle to arrive" {
  everything = crowd(400) + pieces(first(1000), 300, :both)
  expect grow_behind_crowd(:both, crowd(400), :sender) == Outcome { held: everything }
}

test "a growing list arrives if it's listed at the crowd's level" {
  everything = crowd(400) + pieces(first(1000), 300, :both)
  expect grow_behind_crowd(:both, everything) == Outcome { held: everything }
}

test "a growing list arrives if it's linked one way" {
  everything = crowd(400) + pieces(first(1000), 300, :backward)
  expect grow_behind_crowd(:backward, crowd(400)) == Outcome { held: everything }
}

// The world is `before` for 50 ticks, and `after` for 50 more.
fn change_at_once(before: List<Thing>, after: List<Thing>) -> Outcome {
  play(100, tick => if tick <= 50 { before } else { after })
}

test "a long chain whose pieces all change kind is too large" {
  chain = pieces(first(1000), 1000, :backward)
  outcome = change_at_once(chain, pieces(first(1000, kind: 1), 1000, :backward))
  expect outcome == Outcome { held: chain, deferred: deferred_as(:too_large, chain) }
}

test "a long chain can change kind if its pieces get new ids" {
  renamed = pieces(first(3000, kind: 1), 1000, :backward)
  expect change_at_once(pieces(first(1000), 1000, :backward), renamed) == Outcome { held: renamed }
}

test "a dead cycle that's larger than a packet stays, and so does all that it leads to" {
  tail = pieces(first(1), 10, :backward)
  outcome = play(100, tick => if tick <= 50 { tail + rope(70 * tick, tied_to: 10) } else { [] })
  dead = rope(3500, tied_to: 10)
  expect outcome.held == tail + dead
  expect outcome.deferred == deferred_as(:blocked, tail) + deferred_as(:too_large, dead)
}

fn rope(count: Size, tied_to: Int) -> List<Thing> {
  var things = pieces(first(1000), count, :both)
  things[0].values[3] = tied_to
  things
}

fn unit(target: Int) -> Thing { Thing { id: 1, kind: 0, values: [5, 5, 5, target, 0] } }

// It loses its front and gains a back on every tick, and is linked by the second reference.
fn moving_queue(tick: Int) -> List<Thing> {
  queue(Thing { id: 100 + tick, kind: 0, values: [5, 5, 5, 0] }, 10)
}

// The unit refers to the queue's front at first, and then to a new, long path on every tick.
fn queue_and_unit(tick: Int) -> List<Thing> {
  if tick == 1 { return moving_queue(tick) + [unit(101)] }
  moving_queue(tick) + pieces(first(1000 * tick), 300, :backward) + [unit(1000 * tick + 299)]
}

test "an object whose needs keep being replaced holds up all that its old copy leads to" {
  all_members = List.filled_by(109, i => 101 + i)
  held = play(100, queue_and_unit, all_members.map(id => Priority { id, level: 9 })).held
  expect held[0] == unit(101)
  expect held.map(thing => thing.id).filter(id => 100 < id < 1000) == all_members
}

// A packet has room for one object, and object 1 changes on every tick. A loss is known seven
// packets later.
fn door_arrives(loss_period: Int) -> Bool {
  game = Game { kinds: [List.filled(20, :signed_bits(64))] }
  door = Thing { id: 2, kind: 0, values: List.filled(20, 1 << 61) }
  var link = Link.new(game.world(0, []), round_trip: 6, budget: 250)
  for tick in 1..=300 {
    current =
      game.world(tick, [Thing { id: 1, kind: 0, values: List.filled(20, tick << 50) }, door])
    is_lost = tick % loss_period == 1
    _ = link.send(
      current,
      [Priority { id: 2, level: 1 }],
      if is_lost { :lost } else { :acknowledged },
    )
  }

  link.held.has(2)
}

test "losses that keep in step with the round trip can take the same change every time" {
  expect not door_arrives(7)
  expect door_arrives(each(2, 6, 8))
}

test "a long list that's linked both ways doesn't come back once it has been hidden" {
  game = Game { kinds: [fields] }
  whole = pieces(first(1), 150, :both)
  var link = Link.new(game.world(0, []))
  for tick in 1..=1250 {
    hidden: List<Int> = if 201 <= tick <= 250 { whole.map(piece => piece.id) } else { [] }
    sent = link.send(game.world(tick, pieces(first(1), min(tick, 150), :both)), hidden: hidden)
    expect tick != 200 or things_in(link.held) == whole
    expect tick < 250 or link.held.count() == 0
    expect tick < 1250
      or sent.deferred.map(it => (it.id, it.reason)) == deferred_as(:too_large, whole)
  }
}

// Four of the terrain's fields change on each of the first 1,000 ticks, and packets are lost from
// tick 101. Returns why it's deferred at tick 2,000, if it is.
fn terrain_after_outage(last_lost: Int) -> Reason? {
  game = Game { kinds: [List.filled(1024, :unsigned_bits(16))] }
  var terrain = Thing { id: 1, kind: 0, values: List.filled(1024, 0) }
  var link = Link.new(game.world(0, [terrain]))
  for tick in 1..2000 {
    if tick <= 1000 {
      for i in 0..4 { terrain.values[4 * (tick - 1) % 1024 + i] += 1000 }
    }

    is_lost = 101 <= tick <= last_lost
    _ = link.send(game.world(tick, [terrain]), [], if is_lost { :lost } else { :acknowledged })
  }

  link.send(game.world(2000, [terrain])).deferred.first()?.reason
}

test "a large object's small changes add up to one that's too large, in a long outage" {
  expect terrain_after_outage(400) == :too_large
  expect terrain_after_outage(120) is none
}

// Object 1 is back in its first state on every eighth tick, and the others keep moving.
fn blinker_and_crowd(tick: Int) -> List<Thing> {
  List.filled_by(502, i => small(i + 1, if i == 0 { 900 * (tick % 8) } else { 9 * tick }))
}

test "an object whose state keeps coming round may never be updated" {
  set_time_limit(300s)
  priorities = List.filled_by(500, i => Priority { id: i + 3, level: 9 })
  var link = Link.new(small_world(0, blinker_and_crowd(0))), updates = [0, 0]
  for tick in 1..=10_000 {
    before = link.held
    _ = link.send(small_world(tick, blinker_and_crowd(tick)), priorities)
    for i in 0..2 {
      if link.held.object(i) != before.object(i) { updates[i] += 1 }
    }
  }

  expect updates == [0, 546]
}

test "such an object is updated if it's listed at the crowd's level" {
  priorities = List.filled_by(502, i => Priority { id: i + 1, level: 9 })
  var link = Link.new(small_world(0, blinker_and_crowd(0))), last_right = 0
  for tick in 1..=200 {
    current = small_world(tick, blinker_and_crowd(tick))
    _ = link.send(current, priorities)
    if tick % 8 != 0 and link.held.object(0) == current.object(0) { last_right = tick }
    expect tick - last_right <= 8
  }
}

test "a receiver ignores a server whose ticks have restarted, and then refuses it" {
  empty = small_world(0, [])
  var sender = Sender.new(empty), receiver = Receiver.new(empty), replies = List<List<u8>>()
  for tick in 1..=1000 {
    if tick > 6 { expect sender.acknowledge(replies[tick - 7]) }
    sent = sender.send(small_world(tick, [small(1, tick)]), [], 1200)
    replies.push(take_packet(edit receiver, sent.packet).acknowledgment)
  }

  var restarted = Sender.new(empty)
  for tick in 1..=1100 {
    packet = restarted.send(small_world(tick, [small(1, tick)]), [], 1200).packet
    if tick <= 1000 {
      expect receiver.receive(packet) is none
    } else {
      expect receiver.receive(packet) fails :wrong_baseline(0)
    }
  }
}
