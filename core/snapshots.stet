// The state of a world at one tick. Only this module can make one, so every snapshot has distinct
// ids, values that fit their fields, and no dangling reference.

part changes, proofs/changes

import ./fields { no_object }
import ./object_lists { ObjectList, in_order, lookup, lookup_finds_each }
import ./objects { Object, references_are_listed }
import ./schemas { Schema }

pub data FieldOfObject { id: Int, field: Int }

// Why a list of objects isn't a snapshot. A number is the id of the object at fault.
pub type BadWorld =
  | negative_tick
  | id_not_positive(Int)
  | duplicate_id(Int)
  | unknown_kind(Int)
  | wrong_value_count(Int)
  | out_of_range(FieldOfObject)
  | dangling_reference(FieldOfObject)

pub BadWorld is Shown {
  fn text(self) -> Text {
    match self {
      :negative_tick => "the tick is negative"
      :id_not_positive(id) => "the id {id} isn't positive"
      :duplicate_id(id) => "two objects have the id {id}"
      :unknown_kind(id) => "the kind of object {id} isn't in the schema"
      :wrong_value_count(id) => "object {id} doesn't have one value for each of its fields"
      :out_of_range(at) => "the value in field {at.field} of object {at.id} doesn't fit"
      :dangling_reference(at) => "field {at.field} of object {at.id} refers to a missing object"
    }
  }
}

pub type Snapshot {
  pub readonly schema: Schema,
  tick_number: Int,
  list: ObjectList,
  // The sum of the schema's hash and each object's, so that a change can update it on its own.
  pub readonly fingerprint: u64,
} where tick_number >= 0
  claim in_order(@list.items())
  claim every object in @list.items() { object.fits(@schema) }

  // No reference dangles.
  claim every object in @list.items() { has_targets_of(@list.items(), object, @schema) }

spec fn has_targets_of(objects: [Object], object: Object, schema: Schema) -> Bool {
  every target: Int {
    if object.refers_to(schema, target) { lookup(objects, target) is not none }
  }
}

// What claims use in place of `object` and `find`.
pub spec fn Snapshot.objects(self) -> [Object] { @list.items() }
pub spec fn Snapshot.get(self, id: Int) -> Object? { lookup(@list.items(), id) }

// The world with no objects at tick 0, which is the baseline of a player who has just joined.
export fn Snapshot.empty(schema: Schema) -> Snapshot {
  Snapshot { schema, tick_number: 0, list: ObjectList.new(), fingerprint: schema.fingerprint() }
}

// Checks and copies a world. The objects may be in any order.
export fn Snapshot.new(schema: Schema, tick: Int, objects: [Object]) -> Snapshot fails BadWorld {
  claim never panics
  claim if succeeds {
    result.schema == schema and result.tick() == tick and is_permutation(result.objects(), objects)
  }

  if tick < 0 { fail :negative_tick }

  var ordered = copy objects
  ordered.sort_by_int(object => object.id)

  var value_count = 0
  for object in objects { value_count = value_count.saturating_add(object.values.size) }

  var list = ObjectList.with_capacity(objects.size, value_count), fingerprint = schema.fingerprint()
  for i, object in ordered {
    invariant list.items() == ordered[..i] and in_order(list.items())
    invariant every added in list.items() { added.fits(schema) }

    if i > 0 and ordered[i - 1].id == object.id { fail :duplicate_id(object.id) }
    check_fit(object, schema)
    list.push(object)
    fingerprint +%= object.hash()
  }

  for object in ordered { check_references(list, object, schema) }
  Snapshot { schema, tick_number: tick, list, fingerprint }
}

export fn Snapshot.tick(self) -> Int { @tick_number }

export fn Snapshot.count(self) -> Size { @list.count() }

// Returns the object at a position. They're in order of id.
export fn Snapshot.object(self, position: Int) -> Object {
  require 0 <= position < @count()
  claim result == @objects()[position] and result.fits(@schema)

  @list.at(position)
}

export fn Snapshot.find(self, id: Int) -> Object? {
  claim never panics
  claim result == @get(id)

  @list.find(id)
}

pub fn Snapshot.has(self, id: Int) -> Bool { @find(id) is not none }

// Returns the position that an id has, or would have if it were added.
pub fn Snapshot.position_for(self, id: Int) -> Size { @list.position_for(id) }

fn check_fit(object: Object, schema: Schema) fails BadWorld {
  claim succeeds == object.fits(schema)

  id = object.id
  if id <= 0 { fail :id_not_positive(id) }
  if not 0 <= object.kind < schema.kind_count() { fail :unknown_kind(id) }

  fields = schema.fields_of(object.kind)
  if object.values.size != fields.size { fail :wrong_value_count(id) }
  for field, value in object.values {
    if not fields[field].holds(value) { fail :out_of_range(FieldOfObject { id, field }) }
  }
}

fn check_references(list: ObjectList, object: Object, schema: Schema) fails BadWorld {
  proved require in_order(list.items()) and object.fits(schema)
  claim succeeds == has_targets_of(list.items(), object, schema)

  for field in schema.references_of(object.kind) {
    target = object.values[field]
    if target != no_object and list.find(target) is none {
      fail :dangling_reference(FieldOfObject { id: object.id, field })
    }
  }
}
