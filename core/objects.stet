// One object of a world, and what its schema asks of it.

import ./fields { all_fit, no_object }
import ./schemas { Schema, add_to_hash }

// An id is any positive number, and there's a value for each field of the object's kind.
pub data Object { id: Int, kind: Int, values: [Int] }

pub spec fn Object.fits(self, schema: Schema) -> Bool {
  @id > 0 and 0 <= @kind < schema.kind_count() and all_fit(schema.fields_of(@kind), @values)
}

pub spec fn Object.refers_to(self, schema: Schema, target: Int) -> Bool {
  opaque

  claim if result { target != no_object }

  target != no_object and @fits(schema) and any field in 0..@values.size {
    schema.fields_of(@kind)[field].role == :reference and @values[field] == target
  }
}

pub proof fn references_are_listed(object: Object, schema: Schema) {
  require object.fits(schema)
  claim every field in schema.references_of(object.kind) {
    object.values[field] == no_object or object.refers_to(schema, object.values[field])
  }

  claim every target: Int {
    if object.refers_to(schema, target) {
      any field in schema.references_of(object.kind) { object.values[field] == target }
    }
  }
}

pub fn Object.hash(self) -> u64 {
  var hash = add_to_hash(add_to_hash(0, @id), @kind)
  for value in @values { hash = add_to_hash(hash, value) }
  hash
}
