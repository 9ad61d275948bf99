// Plays deaths whose removal takes many packets, while the player's own ship flies on.

import /core/samples { Thing }
import /core/snapshots { Snapshot }
import /snappack { Priority }
import ./in_flight { small, world }
import ./links { Link, Way }

const ship = 1
const boss = 2

fn ticks_behind(held: Snapshot, position: Int) -> Int {
  held.tick() - held.object(position).values[0] / 9
}

fn boss_fight(tick: Int) -> Snapshot {
  is_alive = tick < 100
  units = List.filled_by(2000, i => small(i + 3, 9 * tick, if is_alive { boss } else { 0 }))
  world(tick, [small(ship, 9 * tick), small(boss, 0)].first_items(1 + Int(is_alive)) + units)
}

test "a boss's death freezes neither the ship nor the units that referred to it" {
  (way, round_trip) = each((Way.sender, 6), (Way.sender, 12), (Way.encode, 1))
  priorities = [Priority { id: ship, level: each(65_535, 9) }]
  var link = Link.starting_from(boss_fight(0), way, round_trip)
  for tick in 1..=300 {
    held = link.send(boss_fight(tick), priorities)
    expect ticks_behind(held, 0) <= 4
    for unit in held.count() - 2000..held.count() { expect ticks_behind(held, unit) <= 40 }
    expect tick < 150 or not held.has(boss)
  }
}
