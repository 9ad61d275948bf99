// Pins the limits that README.md describes, and its advice on how to stay clear of them.

import /core/samples { Thing, things_in }
import /core/schemas { FieldType }
import /core/selection { Reason }
import /snappack { Priority }
import ./games { Game }
import ./links { Link }

const fields: List<FieldType> = [
  :signed_bits(20),
  :signed_bits(20),
  :signed_bits(20),
  :reference,
  :reference,
]

type Linking = one_way | both_ways

// Each piece refers to the one before, and perhaps to the one after.
fn pieces(first: Int, count: Size, linking: Linking, kind: Int = 0) -> List<Thing> {
  List.filled_by(count, i => {
    id = first + i
    before = if i > 0 { id - 1 } else { 0 }
    after = if linking == :both_ways and i + 1 < count { id + 1 } else { 0 }
    Thing { id, kind, values: [5, 5, 5, before, after] }
  })
}

// What the player holds after the last tick, and why each deferred id waits.
data Outcome { held: List<Thing>, deferred: List<(Int, Reason)> = [] }

// No packet is lost.
fn play(
  ticks: Int,
  things_at: fn(Int) -> List<Thing>,
  priorities: [Priority] = [],
  round_trip: Int = 1,
) -> Outcome {
  game = Game { kinds: [fields, fields] }
  var link = Link { round_trip, budget: 1200 }
  for tick in 1..=ticks { _ = link.send(game.world(tick, things_at(tick)), priorities) }

  last = link.newest_in_flight()
  Outcome { held: things_in(last.state), deferred: last.deferred.map(it => (it.id, it.reason)) }
}

fn deferred_as(reason: Reason, things: [Thing]) -> List<(Int, Reason)> {
  things.map(thing => (thing.id, reason))
}

// The crowd moves, and the list grows, until this tick.
const last_busy_tick = 300

fn crowd(tick: Int) -> List<Thing> {
  place = 9 * min(tick, last_busy_tick)
  List.filled_by(500, i => Thing { id: i + 1, kind: 0, values: [place, place, place, 0, 0] })
}

fn growing_list(tick: Int, linking: Linking) -> List<Thing> {
  pieces(1000, min(tick, last_busy_tick), linking)
}

fn grow_behind_crowd(linking: Linking, listed: [Thing]) -> Outcome {
  priorities = listed.map(thing => Priority { id: thing.id, level: 9 })
  play(400, tick => crowd(tick) + growing_list(tick, linking), priorities, round_trip: 6)
}

test "a cycle of new objects that grows behind a crowd becomes too large" {
  outcome = grow_behind_crowd(:both_ways, crowd(400))
  expect outcome.held == crowd(400)
  expect outcome.deferred == deferred_as(:too_large, pieces(1000, 300, :both_ways))
}

test "a growing list arrives if it's listed at the crowd's level" {
  everything = crowd(400) + pieces(1000, 300, :both_ways)
  expect grow_behind_crowd(:both_ways, everything) == Outcome { held: everything }
}

test "a growing list arrives if it's linked one way" {
  everything = crowd(400) + pieces(1000, 300, :one_way)
  expect grow_behind_crowd(:one_way, crowd(400)) == Outcome { held: everything }
}

// The world is `before` for 50 ticks, and `after` for 50 more.
fn change_at_once(before: List<Thing>, after: List<Thing>) -> Outcome {
  play(100, tick => if tick <= 50 { before } else { after })
}

test "a long chain whose pieces all change kind is too large" {
  chain = pieces(1000, 1000, :one_way)
  outcome = change_at_once(chain, pieces(1000, 1000, :one_way, kind: 1))
  expect outcome == Outcome { held: chain, deferred: deferred_as(:too_large, chain) }
}

test "a long chain can change kind if its pieces get new ids" {
  renamed = pieces(3000, 1000, :one_way, kind: 1)
  expect change_at_once(pieces(1000, 1000, :one_way), renamed) == Outcome { held: renamed }
}
