// Finds the differences between two snapshots, and applies some of them.

part of snapshots

// An object is replaced when its id is used again for one of another kind.
pub type Action = create | update | replace | remove

// All that has happened to one object.
pub data Change {
  action: Action,
  // Where the object is in the baseline, or would be.
  position: Size,
  // Its new state, or its last one if it's removed. A withdrawal has only an id.
  object: Object,
}

// What the change leaves under its id.
pub fn Change.outcome(self) -> Object? {
  if @action == :remove { none } else { @object }
}

pub spec fn in_id_order(changes: [Change]) -> Bool {
  every j in 0..changes.size {
    every i in 0..j { changes[i].object.id < changes[j].object.id }
  }
}

pub fn find_change(changes: [Change], id: Int) -> Size? {
  proved require in_id_order(changes)
  claim if result is some(i) { i < changes.size and changes[i].object.id == id }
  claim every i, change in changes {
    if change.object.id == id { result == i }
  }

  at = changes.partition_point(change => change.object.id < id)
  if at < changes.size and changes[at].object.id == id { at } else { none }
}

// Whether a change removes an object that isn't in this baseline. The player may still have it,
// from a packet in flight.
pub inline fn Snapshot.is_withdrawal(self, change: Change) -> Bool {
  change.action == :remove
    and (change.position >= @count() or @list.id_at(change.position) != change.object.id)
}

// Whether a change has the right position and action for this baseline.
pub spec fn Snapshot.admits(self, change: Change) -> Bool {
  opaque

  claim if result { change.object.fits(@schema) and change.position <= @count() }
  claim if result and change.action != :create {
    change.position < @count() and @objects()[change.position].id == change.object.id
  }

  (objects, at, object) = (@objects(), change.position, change.object)
  if not object.fits(@schema) or at > objects.size { return false }
  if change.action == :create {
    return (at == 0 or objects[at - 1].id < object.id)
      and (at == objects.size or objects[at].id > object.id)
  }

  at < objects.size
    and objects[at].id == object.id
    and (objects[at].kind != object.kind) == (change.action == :replace)
    and (change.action != :remove or objects[at] == object)
}

// A sender's packet can also have withdrawals.
pub spec fn Snapshot.admits_from_sender(self, change: Change) -> Bool {
  @admits(change) or (@is_withdrawal(change) and @get(change.object.id) is none)
}

// Whether a change is a real difference between this baseline and `current`.
pub spec fn Snapshot.differs_by(self, change: Change, current: Snapshot) -> Bool {
  id = change.object.id
  @admits(change) and change.outcome() == current.get(id) and @get(id) != current.get(id)
}

// Whether these are all the differences between this baseline and `current`, and no others.
pub spec fn Snapshot.differs_just_by(self, changes: [Change], current: Snapshot) -> Bool {
  in_id_order(changes)
    and (every change in changes { @differs_by(change, current) })
    and every id: Int { @get(id) == current.get(id) or has_change(changes, id) }
}

pub spec fn has_change(changes: [Change], id: Int) -> Bool {
  any change in changes { change.object.id == id }
}

// Returns what it takes to turn this snapshot into another, in order of id.
pub fn Snapshot.changes_to(self, current: Snapshot) -> List<Change> {
  proved require @schema == current.schema
  claim @differs_just_by(result, current)

  var changes = List<Change>(), position = 0, next = 0
  spec var last_id = 0
  while position < @count() or next < current.count() {
    invariant splits_at(@objects(), position, last_id)
      and splits_at(current.objects(), next, last_id)
    invariant in_id_order(changes) and every change in changes { change.object.id <= last_id }
    invariant every change in changes { @differs_by(change, current) }
    invariant every id: Int {
      id > last_id or @get(id) == current.get(id) or has_change(changes, id)
    }

    if next == current.count()
        or (position < @count() and @list.id_at(position) < current.list.id_at(next)) {
      changes.push(Change { action: :remove, position, object: @list.at(position) })
      spec last_id = @objects()[position].id
      position += 1
      continue
    }

    object = current.list.at(next)
    spec last_id = object.id
    next += 1
    if position == @count() or @list.id_at(position) > object.id {
      changes.push(Change { action: :create, position, object })
      continue
    }

    before = @list.at(position)
    if before.kind != object.kind {
      changes.push(Change { action: :replace, position, object })
    } else if before.values != object.values {
      changes.push(Change { action: :update, position, object })
    }

    position += 1
  }

  changes
}

// Whether the objects before `position` are just those with ids up to `id`.
spec fn splits_at(objects: [Object], position: Int, id: Int) -> Bool {
  0 <= position <= objects.size
    and every i, object in objects { (i < position) == (object.id <= id) }
}

// What an id names once the changes have been made.
pub spec fn Snapshot.get_after(self, changes: [Change], id: Int) -> Object? {
  claim has_change(changes, id) or result == @get(id)
  claim if has_change(changes, id) {
    any change in changes { change.object.id == id and result == change.outcome() }
  }

  last = changes.last() else return @get(id)
  if last.object.id == id { last.outcome() } else { @get_after(changes[..changes.size - 1], id) }
}

pub spec fn Snapshot.nothing_dangles_after(self, changes: [Change]) -> Bool {
  every id: Int {
    every target: Int {
      if @get_after(changes, id) is some(object) and object.refers_to(@schema, target) {
        @get_after(changes, target) is not none
      }
    }
  }
}

// Returns a copy with the changes made, which have to be in order of id.
// It fails if they don't leave a valid world.
pub fn Snapshot.after(self, tick: Int, changes: [Change]) -> Snapshot fails BadWorld {
  require tick >= 0
  proved require in_id_order(changes)
  claim if succeeds { result.tick() == tick and result.schema == @schema }
  claim if succeeds {
    every id: Int { result.get(id) == @get_after(changes, id) }
  }

  claim if (every change in changes { change.object.fits(@schema) })
      and @nothing_dangles_after(changes) {
    succeeds
  }

  for change in changes { check_fit(change.object, @schema) }

  (list, fingerprint) = @merged_with(changes)
  proof lookup_finds_each(list.items())
  @check_references_after(changes, list)
  Snapshot { schema: @schema, tick_number: tick, list, fingerprint }
}

spec fn Snapshot.leads_to(self, changes: [Change], objects: [Object]) -> Bool {
  in_order(objects)
    and (every object in objects { object.fits(@schema) })
    and every id: Int { lookup(objects, id) == @get_after(changes, id) }
}

// Returns the objects that the changes leave, and their fingerprint.
fn Snapshot.merged_with(self, changes: [Change]) -> (ObjectList, u64) {
  proved require in_id_order(changes) and every change in changes { change.object.fits(@schema) }
  claim @leads_to(changes, result.0.items())

  var most_values: Int = @list.value_count()
  for change in changes {
    most_values = most_values.saturating_add(change.object.values.size)
  }

  var list = ObjectList.with_capacity(@count() + changes.size, most_values)
  var fingerprint = @fingerprint, copied = 0
  for i, change in changes {
    invariant splits_at(@objects(), copied, if i == 0 { 0 } else { changes[i - 1].object.id })
    invariant every object in list.items() { i > 0 and object.id <= changes[i - 1].object.id }
    invariant @leads_to(changes[..i], list.items() + @objects()[copied..])

    spec before = list.items() + @objects()[copied..]
    start = copied
    while copied < @count() and @list.id_at(copied) < change.object.id {
      invariant start <= copied <= @count()
        and every j in 0..copied { @objects()[j].id < change.object.id }

      copied += 1
    }

    list.extend(@list, start, copied)

    spec (lower, middle) = (list.items(), copied)
    if copied < @count() and @list.id_at(copied) == change.object.id {
      fingerprint -%= @list.at(copied).hash()
      copied += 1
    }

    prove before == lower + @objects()[middle..copied] + @objects()[copied..]
    proof one_more_change(self, changes, i, lower, @objects()[middle..copied], @objects()[copied..])
    if change.action != :remove {
      list.push(change.object)
      fingerprint +%= change.object.hash()
    }
  }

  list.extend(@list, copied, @count())
  (list, fingerprint)
}

// The other objects' references were good in the baseline, so only a removal can have broken one.
fn Snapshot.check_references_after(self, changes: [Change], list: ObjectList) fails BadWorld {
  proved require in_id_order(changes) and @leads_to(changes, list.items())
  claim succeeds == every object in list.items() { has_targets_of(list.items(), object, @schema) }

  var removed = Set<Int>()
  for i, change in changes {
    invariant every id: Int {
      if removed.has(id) { lookup(list.items(), id) is none }
    }

    invariant every done in changes[..i] { is_checked(done, removed, list.items(), @schema) }

    prove lookup(list.items(), change.object.id) == change.outcome()
    if change.action == :remove {
      removed.add(change.object.id)
    } else {
      check_references(list, change.object, @schema)
    }
  }

  if not removed.is_empty() {
    for position in 0..list.count() { check_avoids(list.at(position), removed, @schema) }
  }

  prove every object in list.items() { has_targets_of(list.items(), object, @schema) } by {
    checks_cover_object(self, changes, list.items(), removed, object)
  }
}

spec fn avoids(object: Object, removed: Set<Int>, schema: Schema) -> Bool {
  every target: Int {
    if object.refers_to(schema, target) { not removed.has(target) }
  }
}

inline fn check_avoids(object: Object, removed: Set<Int>, schema: Schema) fails BadWorld {
  proved require object.fits(schema)
  claim succeeds == avoids(object, removed, schema)

  proof references_are_listed(object, schema)
  for field in schema.references_of(object.kind) {
    target = object.values[field]
    if target != no_object and removed.has(target) {
      fail :dangling_reference(FieldOfObject { id: object.id, field })
    }
  }
}
