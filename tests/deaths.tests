// Plays deaths whose removal takes many packets, while the player's own ship flies on.

import /core/samples { Thing }
import /core/snapshots { Snapshot }
import /snappack { Priority }
import ./arena { large, size_and_checksum_sums, small, small_world, world }
import ./link_ends { Way }
import ./links { Link }

const ship = 1
const boss = 2

fn ticks_behind(held: Snapshot, position: Int) -> Int {
  held.tick() - held.object(position).values[0] / 9
}

fn boss_fight(tick: Int) -> List<Thing> {
  is_alive = tick < 100
  units = List.filled_by(2000, i => small(i + 3, 9 * tick, if is_alive { boss } else { 0 }))
  [small(ship, 9 * tick), small(boss, 0)].first_items(1 + Int(is_alive)) + units
}

test "a boss's death freezes neither the ship nor the units that referred to it" {
  (way, round_trip) = each((Way.sender, 6), (Way.sender, 12), (Way.encode, 1))
  priorities = [Priority { id: ship, level: each(65_535, 9) }]
  var link = Link.new(world(0, boss_fight(0)), way, round_trip)
  for tick in 1..=300 {
    _ = link.send(world(tick, boss_fight(tick)), priorities)
    held = link.held
    expect ticks_behind(held, 0) <= 4
    for unit in held.count() - 2000..held.count() { expect ticks_behind(held, unit) <= 40 }
    expect tick < 150 or not held.has(boss)
  }
}

test "nor does a boss whose id goes to an important wreck" {
  units = List.filled_by(2000, i => small(i + 3, 0, boss))
  (way, round_trip) = each((Way.sender, 6), (Way.encode, 1))
  var link = Link.new(world(0, [small(ship, 0), small(boss, 0)] + units), way, round_trip)
  for tick in 1..=50 {
    moving = [small(ship, 9 * tick)] + units.map(unit => small(unit.id, 9 * tick))
    priorities = [ship, boss].map(id => Priority { id, level: 65_535 })
    _ = link.send(world(tick, moving + [large(boss)]), priorities)
    held = link.held
    expect ticks_behind(held, 0) <= 4
    for unit in 2..held.count() { expect ticks_behind(held, unit) <= 40 }
    expect tick < 50 or held.find(boss)?.kind == large(boss).kind
  }
}

test "a boss fight gives exactly these bytes" {
  (way, round_trip, sums) =
    each((Way.sender, 6, (359_468, 638_648_011_494)), (Way.encode, 1, (359_571, 620_458_725_465)))

  var link = Link.new(small_world(0, boss_fight(0)), way, round_trip), packets = List<List<u8>>()
  for tick in 1..=300 {
    sent = link.send(small_world(tick, boss_fight(tick)), [Priority { id: ship, level: 9 }])
    packets.push(sent.packet)
  }

  expect size_and_checksum_sums(packets) == sums
}

// What has to be sent for the dead to leave.
type Death = moving_holders | still_holders | dead_holders | unlinked | chain | reversed_chain

type Packets = Int where 10 <= it <= 25
type Budget = Int where 26 <= it <= 50
type RoundTrip = Int where 1 <= it <= 8
type HighLevel = u16 where it >= 1000

// The objects after the boss, before the death or after it.
fn Death.others(self, count: Size, tick: Int) -> List<Thing> {
  if tick > 0 and self is not :moving_holders | :still_holders { return [] }
  List.filled_by(count, i => {
    id = boss + 1 + i
    target = match self {
      :moving_holders | :still_holders | :dead_holders => boss
      :unlinked => 0
      :chain => id - 1
      :reversed_chain => if i + 1 < count { id + 1 } else { 0 }
    }

    small(id, if self == :moving_holders { tick } else { 0 }, if tick == 0 { target } else { 0 })
  })
}

// The smallest budgets have no room for the ship beside a moving holder.
test "whatever dies, and at whatever level, an important object keeps being updated" (
  death: Death,
  packets: Packets,
  budget: Budget,
  lag: RoundTrip,
  level: HighLevel,
  boss_level: u16?,
  can_fire: Bool,
) {
  per_packet = if death is :moving_holders | :still_holders { budget / 8 } else { 2 * budget }
  count = packets * per_packet
  start = world(0, [small(ship, 0), small(boss, 0)] + death.others(count, 0))
  var priorities: List<Priority> = [Priority { id: ship, level }]
  if boss_level is some(listed) { priorities.push(Priority { id: boss, level: listed }) }

  (way, round_trip) = each((Way.sender, Int(lag)), (Way.encode, 1))
  var link = Link.new(start, way, round_trip, budget + if can_fire { 30 } else { 0 })

  // A chain advances once in each round trip, and the ship can take every other packet.
  last_tick = (count + 10) * (round_trip + 1)
  for tick in 1..=last_tick {
    shots: List<Thing> = if can_fire { [small(10_000 + tick, 0)] } else { [] }
    things = [small(ship, 9 * tick, shots.first()?.id else 0)] + shots + death.others(count, tick)
    _ = link.send(world(tick, things), priorities)
    held = link.held
    expect ticks_behind(held, 0) <= 4
    if held.count() == things.size and not held.has(boss) { return }
    expect tick < last_tick
  }
}
