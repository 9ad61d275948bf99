// Tests the rules in NOTES.md from outside, on generated worlds.

import random
import /core/packets { decode }
import /core/samples { Sketch, Thing, planet, things_from, things_in, with_id, world }
import /core/schemas { FieldType }
import /snappack { Encoded, Priority, encode }
import ./games { Game, draw_game }

fn has_dangling_reference(things: [Thing]) -> Bool {
  things.any(thing => {
    thing.kind == 1 and thing.values[1..].any(id => id != 0 and with_id(things, id) is none)
  })
}

test "rules 1 to 4 hold at every budget" (
  before: List<Sketch>,
  now: List<Sketch>,
  levels: [u16; 12],
) {
  (old_things, new_things) = (things_from(before), things_from(now))
  (baseline, current) = (world(0, old_things), world(1, new_things))
  priorities = List.filled_by(12, i => Priority { id: i + 1, level: levels[i] })
  for budget in 7..=encode(baseline, [], current, [], 9999).packet.size {
    encoded = encode(baseline, [], current, priorities, budget)
    expect encoded.packet.size <= budget

    decoded = decode(baseline, encoded.packet).snapshot
    expect decoded == encoded.state

    held = things_in(decoded)
    expect not has_dangling_reference(held)
    for id in 1..=12 {
      is_deferred = encoded.deferred.any(each => each.id == id)
      expect with_id(held, id) == with_id(if is_deferred { old_things } else { new_things }, id)
      expect is_deferred == (with_id(held, id) != with_id(new_things, id))
    }
  }
}

test "in any game, a packet is refused if it's damaged, or the baseline or schema differs" (
  seed: Int,
) {
  var rng = random.new(seed)
  game = draw_game(edit rng)
  (before, now) = game.draw_worlds(edit rng)
  baseline = game.world(1, before)
  packet = encode(baseline, [], game.world(2, now), [], 1200).packet
  for at in 0..packet.size {
    var damaged = copy packet
    damaged[at] ^= u8(1 + rng.below(255))
    expect decode(baseline, damaged) fails _
    expect decode(baseline, packet[..at]) fails _
  }

  if before != now {
    expect decode(game.world(1, now), packet) fails :bad_checksum
  }

  var larger = copy game
  larger.kinds.push([])
  expect decode(larger.world(1, before), packet) fails :bad_checksum
}

test "a packet is refused if just one field's role or width differs" {
  server = Game { kinds: [[:unsigned_bits(63)]] }
  packet = encode(server.world(0, []), [], server.world(1, []), [], 1200).packet
  player = Game { kinds: [[each(:unsigned_bits(62), :signed_bits(63), :reference)]] }
  expect decode(player.world(0, []), packet) fails :bad_checksum
}

test "a packet is refused if just one bit of the baseline differs" (values: [Int; 40], id: u32) {
  game = Game { kinds: List.filled(2, List.filled(40, FieldType.signed_bits(64))) }
  thing = Thing { id: 4 * Int(id) + 3, kind: 0, values: copy values[..] }
  packet = encode(game.world(1, [thing]), [], game.world(2, [thing]), [], 1200).packet

  var others: List<Thing> = [Thing { ..thing, kind: 1 }]
  for bit in 0..63 { others.push(Thing { ..thing, id: thing.id ^ (1 << bit) }) }
  for bit in 0..64 {
    var other = thing
    other.values[bit % 40] ^= 1 <<% bit
    others.push(other)
  }

  for other in others {
    expect decode(game.world(1, [other]), packet) fails :bad_checksum
  }
}

test "once the world stops changing, all that can fit arrives" (
  before: List<Sketch>,
  now: List<Sketch>,
  spare_bytes: u8,
) {
  // These ticks all take the same number of bits.
  var acked = Encoded { packet: [], deferred: [], state: world(100, things_from(before)) }
  for tick in 101..=112 {
    current = world(tick, things_from(now))
    acked = encode(acked.state, acked.deferred, current, [], 8 + Int(spare_bytes) % 40)
  }

  expect acked.deferred.all(each => each.reason != :no_room)
}

// With a fixed lag, the states form separate chains of baselines. Delays that were reset on sending
// could fall into step with those, so that some chain never got an object.
test "every object keeps being refreshed, despite late acknowledgments and lost packets" {
  (lag, loss_period) = (each(1, 2, 4), each(2, 3, 4, 1000))
  var history: List<Encoded> = [Encoded { packet: [], deferred: [], state: world(0, []) }]
  var acked = 0
  for tick in 1..=100 {
    if tick > lag and (tick - lag) % loss_period != 0 { acked = tick - lag }

    // All four planets change on every tick, and a packet has room for one.
    current = world(tick, List.filled_by(4, i => planet_at(i + 1, tick)))
    priorities = [Priority { id: 1, level: 1 }]
    encoded = encode(history[acked].state, history[acked].deferred, current, priorities, 30)
    expect encoded.deferred.size == 3
    history.push(encoded)
  }

  for encoded in history[60..] {
    ages = things_in(encoded.state).map(thing => encoded.state.tick() - (thing.values[0] >> 48))
    expect ages.size == 4 and ages.all(age => age <= 6 * (lag + 1))
  }
}

fn planet_at(id: Int, tick: Int) -> Thing {
  Thing { ..planet(id), values: [tick << 48, tick << 48, 0, 0] }
}
