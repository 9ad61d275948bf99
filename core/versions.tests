import ./samples { gone, marker, rock, sent, things_in, world }

fn summary(changes: [Change]) -> Text {
  changes.map(change => "{change.action.name} {change.object.id}").join(", ")
}

test "the last version of each object counts, and only if it makes a difference" {
  held = world(0, [rock(1), rock(2), rock(3), rock(4)])
  earlier = [sent(rock(6)), sent(rock(5)), gone(4), sent(rock(1, x: 1)), sent(rock(2, x: 1))]
  later = [gone(6), sent(marker(4)), gone(3), sent(rock(1)), sent(rock(2, x: 2))]

  changes = changes_from(held, earlier[..] + later)
  expect summary(changes) == "update 2, remove 3, replace 4, create 5"
  expect things_in(held.after(2, changes)) == [rock(1), rock(2, x: 2), marker(4), rock(5)]
}

test "a change is open if any copy differs from the world's, even one that came and went" {
  (baseline, current) = (world(0, [rock(2), rock(4)]), world(3, [rock(2), rock(3), rock(4)]))
  in_flight = [sent(rock(1)), sent(rock(2, x: 1)), sent(rock(3)), sent(rock(4)), gone(1)]
  changes = open_changes(baseline, in_flight, View.new(current))
  expect summary(changes) == "remove 1, update 2, create 3"
  expect repeats_among(changes, in_flight) == [true, false, true]
}

test "a hidden object has the change that a dead one would" {
  baseline = world(0, [rock(1), rock(2), rock(3), rock(4), rock(7)])
  current = world(3, [rock(1), rock(2, x: 1), marker(3), rock(5), rock(6), rock(7, x: 1)])
  (dead, in_flight) = (world(3, [rock(7, x: 1)]), [sent(rock(5))])

  changes = open_changes(baseline, in_flight, View.new(current, [6, 5, 4, 3, 2, 1, 1]))
  expect summary(changes) == "remove 1, remove 2, remove 3, remove 4, remove 5, update 7"
  expect changes == open_changes(baseline, in_flight, View.new(dead))
}
