import ./samples { Thing, gone, rock, sent, ship, world }

// Object 9 is hidden.
fn blocked(before: [Thing], now: [Thing], in_flight: [Version] = []) -> List<Int> {
  current = world(2, now)
  View.new(current, [9, 0]).blocked_ids(world(0, before), in_flight).keys().sorted()
}

test "a change can't give the player a reference to a hidden object" {
  before: List<Thing> = each([], [rock(9)], [ship(1), rock(9)], [rock(1, x: 9), rock(9)])
  expect blocked(before, [ship(1, target: 9), rock(9)]) == [1]
}

test "a reference that the player has already keeps its target, and may stay in any field" {
  now = each(ship(1, target: 9), ship(1, target: 9, heading: 5), ship(1, escort: 9))
  expect blocked([ship(1, target: 9), rock(9)], [now, rock(9)]) == [9]
}

test "both wait while it isn't known whether the player has the reference" {
  now = [ship(1, target: 9), rock(9)]
  expect blocked([rock(9)], now, [sent(now[0])]) == [1, 9]
  expect blocked(now, now, [each(gone(1), sent(ship(1)))]) == [1, 9]
}

test "nothing else is blocked" {
  now = [ship(1, heading: 9), ship(2, target: 1), ship(9, target: 9, escort: 1)]
  expect blocked([ship(1, target: 9), rock(9)], now, [sent(now[2])]).is_empty()
}
