// The kinds of object in a game, and the fields of each. Both ends have to use the same schema.

import splitmix
import ./fields { Field }

// What a field holds: a number of so many bits, or the id of another object (0 for none).
pub type FieldType = unsigned_bits(Int) | signed_bits(Int) | reference

// A kind of object. Its number is its position in the schema.
pub data Kind { fields: [FieldType] }

pub data BadWidth { kind: Int, field: Int }

pub BadWidth is Shown {
  fn text(self) -> Text {
    "field {@field} of kind {@kind} needs 1 to 63 bits, or up to 64 if it's signed"
  }
}

// Every snapshot has its own copy, so the kinds share two flat lists. Kind k has the fields from
// `starts[k]` to `starts[k + 1]`, and `reference_starts` divides `references` in the same way.
pub type Schema {
  fields: List<Field> = [],
  starts: List<Size> = [0],
  references: List<Size> = [],
  reference_starts: List<Size> = [0],
}
  claim @starts.size >= 1 and @reference_starts.size == @starts.size
  claim @starts.last() == @fields.size and @reference_starts.last() == @references.size
  claim every kind in 0..@starts.size - 1 {
    @starts[kind] <= @starts[kind + 1] <= @fields.size
      and @reference_starts[kind] <= @reference_starts[kind + 1] <= @references.size
  }
  // A kind's references are just those of its fields that have that role.
  claim every kind in 0..@starts.size - 1 {
    lists_references(
      @references[@reference_starts[kind]..@reference_starts[kind + 1]],
      @fields[@starts[kind]..@starts[kind + 1]],
    )
  }

pub spec fn lists_references(numbers: [Size], fields: [Field]) -> Bool {
  (every number in numbers { number < fields.size and fields[number].role == :reference })
    and every i in 0..fields.size {
      if fields[i].role == :reference {
        any number in numbers { number == i }
      }
    }
}

spec fn Schema.has_just(self, kinds: [Kind]) -> Bool {
  @kind_count() == kinds.size and every kind, declared in kinds {
    fields = @fields_of(kind)
    fields.size == declared.fields.size
      and every i, field in fields { declares(declared.fields[i], field) }
  }
}

spec fn declares(field_type: FieldType, field: Field) -> Bool {
  match field_type {
    :unsigned_bits(width) => field.role == :unsigned and field.width == width
    :signed_bits(width) => field.role == :signed and field.width == width
    :reference => field.role == :reference and field.holds(Int.max_value())
  }
}

export fn Schema.new(kinds: [Kind]) -> Schema fails BadWidth {
  claim never panics
  claim if succeeds { result.has_just(kinds) }

  var schema = Schema {}
  for kind, declared in kinds {
    fields = List.filled_by(declared.fields.size, field => {
      to_field(declared.fields[field]) else fail BadWidth { kind, field }
    })

    schema.add_kind(fields)
  }

  schema
}

fn Schema.add_kind(edit self, fields: [Field]) {
  spec added = (old self).kind_count()
  claim @kind_count() == added + 1 and @fields_of(added) == fields
  claim every kind in 0..added { @fields_of(kind) == (old self).fields_of(kind) }

  references = references_among(fields)
  @fields.extend(fields)
  @references.extend(references)
  @starts.push(@fields.size)
  @reference_starts.push(@references.size)
}

fn references_among(fields: [Field]) -> List<Size> {
  claim lists_references(result, fields)

  var numbers = List<Size>()
  for number, field in fields {
    if field.role == :reference { numbers.push(number) }
  }

  numbers
}

fn to_field(field_type: FieldType) -> Field? {
  match field_type {
    :unsigned_bits(width) if 1 <= width <= 63 => Field { role: :unsigned, width }
    :signed_bits(width) if 1 <= width <= 64 => Field { role: :signed, width }
    :unsigned_bits(_) | :signed_bits(_) => none
    :reference => Field { role: :reference, width: 63 }
  }
}

pub fn Schema.kind_count(self) -> Size { @starts.size - 1 }

pub fn Schema.fields_of(self, kind: Int) -> [Field] { @fields[@starts[kind]..@starts[kind + 1]] }

// Returns the numbers of a kind's fields that are references.
pub inline fn Schema.references_of(self, kind: Int) -> [Size] {
  claim lists_references(result, @fields_of(kind))

  @references[@reference_starts[kind]..@reference_starts[kind + 1]]
}

// A hash that tells schemas apart. Packets depend on it, so it's part of the format.
pub fn Schema.fingerprint(self) -> u64 {
  var hash = u64(0)
  for start in @starts { hash = add_to_hash(hash, start) }
  for field in @fields {
    hash = add_to_hash(add_to_hash(hash, Int(field.role)), field.width)
  }

  hash
}

pub fn add_to_hash(hash: u64, number: Int) -> u64 {
  splitmix.mix((hash +% splitmix.increment) ^ u64.wrap(number))
}
