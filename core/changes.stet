// Finds the differences between two snapshots, and applies some of them.

part of snapshots

// An object is replaced when its id is used again for one of another kind.
pub type Action = create | update | replace | remove

// All that has happened to one object.
pub data Change {
  action: Action,
  // Where the object is in the baseline, or would be.
  position: Size,
  // Its new state, or its last one if it's removed.
  object: Object,
}

// Returns what it takes to turn this snapshot into another, in order of id.
pub fn Snapshot.changes_to(self, current: Snapshot) -> List<Change> {
  var changes = List<Change>(), position = 0
  for i in 0..current.count() {
    object = current.object(i)
    while position < @count() and @entries[position].id < object.id {
      changes.push(Change { action: :remove, position, object: @object(position) })
      position += 1
    }

    if position == @count() or @entries[position].id > object.id {
      changes.push(Change { action: :create, position, object })
      continue
    }

    before = @object(position)
    if before.kind != object.kind {
      changes.push(Change { action: :replace, position, object })
    } else if before.values != object.values {
      changes.push(Change { action: :update, position, object })
    }

    position += 1
  }

  for gone in position..@count() {
    changes.push(Change { action: :remove, position: gone, object: @object(gone) })
  }

  changes
}

// Returns a copy with the changes made. It fails if they don't leave a valid world.
pub fn Snapshot.after(self, tick: Int, changes: [Change]) -> Snapshot fails BadWorld {
  require tick >= 0
  require every i in 1..changes.size { changes[i - 1].object.id < changes[i].object.id }

  var next = Snapshot { schema: @schema, tick_number: tick, fingerprint: @fingerprint }
  next.entries.reserve(@count() + changes.size)
  var most_values: Int = @values.size
  for change in changes {
    most_values = most_values.saturating_add(change.object.values.size)
  }

  next.values.reserve(most_values)

  var copied = 0
  for change in changes {
    start = copied
    while copied < @count() and @entries[copied].id < change.object.id { copied += 1 }
    next.copy_objects(self, start, copied)
    if copied < @count() and @entries[copied].id == change.object.id {
      next.fingerprint = next.fingerprint -% @object(copied).hash()
      copied += 1
    }

    if change.action != :remove { next.add(change.object) }
  }

  next.copy_objects(self, copied, @count())
  next.check_references_after(changes)
  next
}

// The other objects' references were good in the baseline, so only a removal can have broken one.
fn Snapshot.check_references_after(self, changes: [Change]) fails BadWorld {
  var removed = Set<Int>()
  for change in changes {
    if change.action == :remove {
      removed.add(change.object.id)
    } else {
      change.object.check_references(@schema, target => @has(target))
    }
  }

  if removed.is_empty() { return }
  for position in 0..@count() {
    @object(position).check_references(@schema, target => not removed.has(target))
  }
}

// Adds a run of objects that have been checked, and that the fingerprint includes already.
fn Snapshot.copy_objects(edit self, source: Snapshot, start: Int, end: Int) {
  proved require identical(@schema, source.schema)
  require 0 <= start <= end <= source.count()

  shift = @values.size - source.first_value(start)
  for entry in source.entries[start..end] {
    @entries.push(Entry { ..entry, first_value: entry.first_value + shift })
  }

  @values.extend(source.values[source.first_value(start)..source.first_value(end)])
}
