// The kinds of object in a game, and the fields of each. Both ends have to use the same schema.

import splitmix
import ./fields { Field }

// What a field holds: a number of so many bits, or the id of another object (0 for none).
pub type FieldType = unsigned_bits(Int) | signed_bits(Int) | reference

// A kind of object. Its number is its position in the schema.
pub data Kind { fields: [FieldType] }

pub data BadWidth { kind: Int, field: Int }

pub BadWidth is Shown {
  fn text(self) -> Text {
    "field {@field} of kind {@kind} needs 1 to 63 bits, or up to 64 if it's signed"
  }
}

// Every snapshot has its own copy, so the kinds share two flat lists. Kind k has the fields from
// `starts[k]` to `starts[k + 1]`, and `reference_starts` divides `references` in the same way.
pub type Schema {
  fields: List<Field> = [],
  starts: List<Size> = [0],
  references: List<Size> = [],
  reference_starts: List<Size> = [0],
}
  claim @starts.size >= 1 and @reference_starts.size == @starts.size
  claim every kind in 0..@starts.size - 1 {
    @starts[kind] <= @starts[kind + 1] <= @fields.size
      and @reference_starts[kind] <= @reference_starts[kind + 1] <= @references.size
  }
  claim every kind in 0..@starts.size - 1 {
    every i in @reference_starts[kind]..@reference_starts[kind + 1] {
      @references[i] < @starts[kind + 1] - @starts[kind]
    }
  }

export fn Schema.new(kinds: [Kind]) -> Schema fails BadWidth {
  var schema = Schema {}
  for kind, declared in kinds {
    for field, field_type in declared.fields {
      schema.fields.push(to_field(field_type) else fail BadWidth { kind, field })
      if field_type is :reference { schema.references.push(field) }
    }

    schema.starts.push(schema.fields.size)
    schema.reference_starts.push(schema.references.size)
  }

  schema
}

fn to_field(field_type: FieldType) -> Field? {
  match field_type {
    :unsigned_bits(width) if 1 <= width <= 63 => Field { role: :unsigned, width }
    :signed_bits(width) if 1 <= width <= 64 => Field { role: :signed, width }
    :unsigned_bits(_) | :signed_bits(_) => none
    :reference => Field { role: :reference, width: 63 }
  }
}

pub fn Schema.kind_count(self) -> Size { @starts.size - 1 }

pub spec fn Schema.has_kind(self, kind: Int, field_count: Int) -> Bool {
  0 <= kind < @starts.size - 1 and field_count == @starts[kind + 1] - @starts[kind]
}

pub fn Schema.fields_of(self, kind: Int) -> [Field] { @fields[@starts[kind]..@starts[kind + 1]] }

// Returns the numbers of a kind's fields that are references.
pub inline fn Schema.references_of(self, kind: Int) -> [Size] {
  @references[@reference_starts[kind]..@reference_starts[kind + 1]]
}

// A hash that tells schemas apart. Packets depend on it, so it's part of the format.
pub fn Schema.fingerprint(self) -> u64 {
  var hash = u64(0)
  for start in @starts { hash = add_to_hash(hash, start) }
  for field in @fields {
    hash = add_to_hash(add_to_hash(hash, Int(field.role)), field.width)
  }

  hash
}

pub fn add_to_hash(hash: u64, number: Int) -> u64 {
  splitmix.mix((hash +% splitmix.increment) ^ u64.wrap(number))
}
