import ./samples { Thing, game_schema, marker, rock, ship, things_in, world }

test "objects are put in order, and can be found by id" {
  snapshot = world(7, [ship(9, target: 2), marker(5), rock(2, x: -3)])
  expect snapshot.tick() == 7
  expect things_in(snapshot) == [rock(2, x: -3), marker(5), ship(9, target: 2)]
  expect snapshot.find(9) is some(found) and found.values == [0, 2, 0]
  expect [0, 1, 3, 10].all(id => not snapshot.has(id))
}

test "a bad world is refused, and the failure names the object" {
  expect world(-1, []) fails :negative_tick
  expect world(1, [rock(0)]) fails :id_not_positive(0)
  expect world(1, [rock(4), rock(1), ship(4)]) fails :duplicate_id(4)
  expect world(1, [Thing { id: 3, kind: each(-1, 4), values: [] }]) fails :unknown_kind(3)
  expect world(1, [Thing { id: 3, kind: 0, values: [1] }]) fails :wrong_value_count(3)
  expect world(1, [rock(3, is_lit: 2)]) fails :out_of_range(FieldOfObject { id: 3, field: 1 })
  expect world(1, [ship(3, escort: 8)]) fails :dangling_reference(FieldOfObject { id: 3, field: 2 })
}

test "objects may refer to themselves, and to each other" {
  expect world(1, [ship(1, target: 1, escort: 2), ship(2, target: 1)]).count() == 2
}

test "a fingerprint depends on the objects, and not on their order or the tick" {
  expect world(1, [rock(1), rock(2)]).fingerprint == world(2, [rock(2), rock(1)]).fingerprint
  expect world(1, []).fingerprint == Snapshot.empty(game_schema()).fingerprint

  swapped = world(1, [rock(1, x: 6), rock(2, x: 5)])
  expect world(1, [rock(1, x: 5), rock(2, x: 6)]).fingerprint != swapped.fingerprint
}
