// The lemmas that `Snapshot.after` rests on.

part of snapshots

pub proof fn each_change_is_made(baseline: Snapshot, changes: [Change]) {
  require in_id_order(changes)
  claim every change in changes {
    baseline.get_after(changes, change.object.id) == change.outcome()
  }
}

// Change `i` takes the place of `replaced`, which is the object with its id if there is one.
proof fn one_more_change(
  baseline: Snapshot,
  changes: [Change],
  i: Int,
  lower: [Object],
  replaced: [Object],
  higher: [Object],
) {
  require 0 <= i < changes.size, changes[i].object.fits(baseline.schema)
  require baseline.leads_to(changes[..i], lower + replaced + higher)
  require every object in lower { object.id < changes[i].object.id }
  require every object in replaced { object.id == changes[i].object.id }
  require every object in higher { object.id > changes[i].object.id }
  claim baseline.leads_to(changes[..i + 1], lower + added_by(changes[i]) + higher)
}

spec fn added_by(change: Change) -> [Object] {
  if change.action == :remove { [] } else { [change.object] }
}

spec fn is_checked(change: Change, removed: Set<Int>, objects: [Object], schema: Schema) -> Bool {
  if change.action == :remove {
    removed.has(change.object.id)
  } else {
    has_targets_of(objects, change.object, schema)
  }
}

proof fn checks_cover_object(
  baseline: Snapshot,
  changes: [Change],
  objects: [Object],
  removed: Set<Int>,
  object: Object,
) {
  require baseline.leads_to(changes, objects), objects.has(object)
  require every change in changes { is_checked(change, removed, objects, baseline.schema) }
  require avoids(object, removed, baseline.schema)
  claim has_targets_of(objects, object, baseline.schema)

  prove baseline.get_after(changes, object.id) == object
}
