import ./samples { Thing, gone, marker, rock, sent, ship, world }

// Returns each edge as the id of an object, and the id of one whose change it needs.
fn needed(before: [Thing], now: [Thing], in_flight: [Version] = []) -> List<(Int, Int)> {
  (baseline, current) = (world(1, before), world(2, now))
  changes = versions.open_changes(baseline, in_flight, View.new(current))
  var pairs = List<(Int, Int)>()
  for node, others in needs(baseline, changes, in_flight).all.to_lists() {
    for other in others {
      pairs.push((changes[node].object.id, changes[other].object.id))
    }
  }

  pairs
}

test "a reference needs its target's creation" {
  expect needed([], [ship(1, target: 2), rock(2)]) == [(1, 2)]
  expect needed([ship(1)], [ship(1, escort: 2), rock(2)]) == [(1, 2)]
}

test "a reference doesn't need its target's update" {
  expect needed([ship(1), rock(2)], [ship(1, target: 2), rock(2, x: 5)]).is_empty()
}

test "a number that equals an id isn't a reference" {
  expect needed([], [ship(1, heading: 2), rock(2)]).is_empty()
}

test "a removal needs the change of each object that referred to it" {
  before = [ship(1, target: 4), ship(2, escort: 4), ship(3, target: 4), rock(4)]
  expect needed(before, [ship(1), rock(3)]) == [(4, 1), (4, 2), (4, 3)]
}

test "an id that's used again never joins an old reference to the new object, or the reverse" {
  before = [ship(1, target: 3), ship(2), rock(3)]
  expect needed(before, [ship(1), ship(2, target: 3), marker(3)]) == [(2, 3), (3, 1)]
}

test "a replacement doesn't wait for an object that goes on referring to its id" {
  now = [ship(1, target: 2, heading: 9), marker(2)]
  expect needed([ship(1, target: 2), rock(2)], now) == [(1, 2)]
}

test "a reference needs its target again if any loss could leave the player without it" {
  now = [ship(1, target: 2), rock(2)]
  expect needed([], now, [sent(rock(2))]) == [(1, 2)]
  expect needed([rock(2)], now, [each(gone(2), sent(marker(2))), sent(rock(2))]) == [(1, 2)]
  expect needed([rock(2)], now, [sent(rock(2, x: 1))]).is_empty()
}

test "an object that leaves needs the change of each that referred to it in flight" {
  in_flight = [sent(ship(1, target: 3)), sent(ship(2, target: 3)), sent(ship(1)), gone(2)]
  expect needed([ship(1), rock(3)], [ship(1)], in_flight) == [(3, 1), (3, 2)]

  now: List<Thing> = each([ship(1)], [ship(1), marker(3)])
  expect needed([ship(1)], now, [sent(ship(1, target: 3)), sent(rock(3))]) == [(3, 1)]
}
