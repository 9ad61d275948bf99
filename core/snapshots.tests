import ./samples { Sketch, Thing, game_schema, marker, rock, ship, things_from, things_in, world }

test "objects are put in order, and can be found by id" {
  snapshot = world(7, [ship(9, target: 2), marker(5), rock(2, x: -3)])
  expect snapshot.tick() == 7
  expect things_in(snapshot) == [rock(2, x: -3), marker(5), ship(9, target: 2)]
  expect snapshot.find(9) is some(found) and found.values == [0, 2, 0]
  expect [0, 1, 3, 10].all(id => not snapshot.has(id))
}

test "a bad world is refused, and the failure names the object" {
  expect world(-1, []) fails :negative_tick
  expect world(1, [rock(0)]) fails :id_not_positive(0)
  expect world(1, [rock(4), rock(1), ship(4)]) fails :duplicate_id(4)
  expect world(1, [Thing { id: 3, kind: each(-1, 4), values: [] }]) fails :unknown_kind(3)
  expect world(1, [Thing { id: 3, kind: 0, values: [1] }]) fails :wrong_value_count(3)
  expect world(1, [rock(3, is_lit: 2)]) fails :out_of_range(FieldOfObject { id: 3, field: 1 })
  expect world(1, [ship(3, escort: 8)]) fails :dangling_reference(FieldOfObject { id: 3, field: 2 })
}

test "objects may refer to themselves, and to each other" {
  expect world(1, [ship(1, target: 1, escort: 2), ship(2, target: 1)]).count() == 2
}

test "a fingerprint depends on the objects, and not on their order or the tick" {
  expect world(1, [rock(1), rock(2)]).fingerprint == world(2, [rock(2), rock(1)]).fingerprint
  expect world(1, []).fingerprint == Snapshot.empty(game_schema()).fingerprint

  swapped = world(1, [rock(1, x: 6), rock(2, x: 5)])
  expect world(1, [rock(1, x: 5), rock(2, x: 6)]).fingerprint != swapped.fingerprint
}

test "each object that differs has one change" {
  baseline = world(1, [rock(1), rock(3), rock(4), rock(5), rock(6)])
  current = world(2, [rock(2), rock(3), rock(4, x: 1), ship(5)])
  changes = baseline.changes_to(current)
  expect changes.map(change => change.object.id) == [1, 2, 4, 5, 6]
  expect changes.map(change => change.action) == [:remove, :create, :update, :replace, :remove]
  expect changes.map(change => change.position) == [0, 1, 2, 3, 4]
}

test "making every change gives the current world" (before: List<Sketch>, now: List<Sketch>) {
  baseline = world(1, things_from(before))
  current = world(2, things_from(now))
  expect baseline.after(2, baseline.changes_to(current)) == current
}

test "changes that would leave a dangling reference are refused" {
  baseline = world(1, [ship(1, target: 2), rock(2)])
  current = world(2, [ship(1, target: 3), rock(3)])
  [retarget, removal, _] = baseline.changes_to(current) else panic("three objects differ")
  expect baseline.after(2, [retarget]) fails :dangling_reference(_)
  expect baseline.after(2, [removal]) fails :dangling_reference(_)
}
