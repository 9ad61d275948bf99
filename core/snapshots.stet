// The state of a world at one tick. Only this module can make one, so every snapshot has distinct
// ids, values that fit their fields, and no dangling reference.

part changes

import ./fields { Field, no_object }
import ./schemas { Schema, add_to_hash }

// An id is any positive number, and there's a value for each field of the object's kind.
pub data Object { id: Int, kind: Int, values: [Int] }

pub data FieldOfObject { id: Int, field: Int }

// Why a list of objects isn't a snapshot. A number is the id of the object at fault.
pub type BadWorld =
  | negative_tick
  | id_not_positive(Int)
  | duplicate_id(Int)
  | unknown_kind(Int)
  | wrong_value_count(Int)
  | out_of_range(FieldOfObject)
  | dangling_reference(FieldOfObject)

pub BadWorld is Shown {
  fn text(self) -> Text {
    match self {
      :negative_tick => "the tick is negative"
      :id_not_positive(id) => "the id {id} isn't positive"
      :duplicate_id(id) => "two objects have the id {id}"
      :unknown_kind(id) => "the kind of object {id} isn't in the schema"
      :wrong_value_count(id) => "object {id} doesn't have one value for each of its fields"
      :out_of_range(at) => "the value in field {at.field} of object {at.id} doesn't fit"
      :dangling_reference(at) => "field {at.field} of object {at.id} refers to a missing object"
    }
  }
}

type Entry { id: Int, kind: Int, first_value: Size }

// The entries are in order of id, and their values are end to end in one list.
pub type Snapshot {
  pub readonly schema: Schema,
  tick_number: Int,
  entries: List<Entry> = [],
  values: List<Int> = [],
  // The sum of the schema's hash and each object's, so that a change can update it on its own.
  pub readonly fingerprint: u64,
} where tick_number >= 0
  // Each object has a value for each field of its kind.
  claim every i in 0..@entries.size {
    end = if i + 1 < @entries.size { @entries[i + 1].first_value } else { @values.size }
    @entries[i].first_value <= end <= @values.size
      and @schema.has_kind(@entries[i].kind, end - @entries[i].first_value)
  }

// The world with no objects at tick 0, which is the baseline of a player who has just joined.
export fn Snapshot.empty(schema: Schema) -> Snapshot {
  Snapshot { schema, tick_number: 0, fingerprint: schema.fingerprint() }
}

// Checks and copies a world. The objects may be in any order.
export fn Snapshot.new(schema: Schema, tick: Int, objects: [Object]) -> Snapshot fails BadWorld {
  if tick < 0 { fail :negative_tick }

  var snapshot = Snapshot { schema, tick_number: tick, fingerprint: schema.fingerprint() }
  var ordered = copy objects
  ordered.sort_by_int(object => object.id)
  for object in ordered { snapshot.add(object) }
  for object in ordered {
    object.check_references(schema, target => snapshot.has(target))
  }

  snapshot
}

export fn Snapshot.tick(self) -> Int { @tick_number }

export fn Snapshot.count(self) -> Size { @entries.size }

// Returns the object at a position. They're in order of id.
export fn Snapshot.object(self, position: Int) -> Object {
  require 0 <= position < @count()
  claim @schema.has_kind(result.kind, result.values.size)

  entry = @entries[position]
  values = @values[entry.first_value..@first_value(position + 1)]
  Object { id: entry.id, kind: entry.kind, values }
}

export fn Snapshot.find(self, id: Int) -> Object? {
  position = @position_for(id)
  if position < @count() and @entries[position].id == id { @object(position) } else { none }
}

pub fn Snapshot.has(self, id: Int) -> Bool { @find(id) is not none }

// Returns the position that an id has, or would have if it were added.
pub fn Snapshot.position_for(self, id: Int) -> Size {
  @entries.partition_point(entry => entry.id < id)
}

fn Snapshot.first_value(self, position: Int) -> Size {
  if position < @count() { @entries[position].first_value } else { @values.size }
}

// Checks an object and adds it. Objects have to come in order of id.
fn Snapshot.add(edit self, object: Object) fails BadWorld {
  id = object.id
  if id <= 0 { fail :id_not_positive(id) }
  if @entries.last() is some(last) and last.id == id { fail :duplicate_id(id) }
  if not 0 <= object.kind < @schema.kind_count() { fail :unknown_kind(id) }

  fields = @schema.fields_of(object.kind)
  if object.values.size != fields.size { fail :wrong_value_count(id) }
  for field, value in object.values {
    if not fields[field].holds(value) { fail :out_of_range(FieldOfObject { id, field }) }
  }

  @entries.push(Entry { id, kind: object.kind, first_value: @values.size })
  @values.extend(object.values)
  @fingerprint = @fingerprint +% object.hash()
}

// Calls `visit` with the number of each field that refers to an object, and that object's id.
pub inline fn Object.each_reference<E>(self, schema: Schema, visit: fn(Int, Int) fails E) fails E {
  for field in schema.references_of(@kind) {
    if @values[field] != no_object { visit(field, @values[field]) }
  }
}

inline fn Object.check_references(self, schema: Schema, exists: fn(Int) -> Bool) fails BadWorld {
  @each_reference(schema, (field, target) => {
    if not exists(target) {
      fail BadWorld.dangling_reference(FieldOfObject { id: @id, field })
    }
  })
}

fn Object.hash(self) -> u64 {
  var hash = add_to_hash(add_to_hash(0, @id), @kind)
  for value in @values { hash = add_to_hash(hash, value) }
  hash
}
