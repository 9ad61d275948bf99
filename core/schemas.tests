fn schema_of(kinds: [List<FieldType>]) -> Schema {
  Schema.new(kinds.map(fields => Kind { fields }))
}

test "each kind has its own fields, and may have none" {
  schema = schema_of([[:signed_bits(64), :reference], [], [:unsigned_bits(1)]])
  expect schema.kind_count() == 3
  expect schema.fields_of(0).map(field => field.role) == [:signed, :reference]
  expect schema.references_of(0) == [1] and schema.references_of(2).is_empty()
  expect schema.fields_of(1).is_empty()
  expect schema.fields_of(2) == [Field { role: :unsigned, width: 1 }]
}

test "an impossible width is refused" {
  bad: FieldType = each(:unsigned_bits(0), :unsigned_bits(64), :signed_bits(0), :signed_bits(65))
  expect schema_of([[], [:reference, :reference, bad]]) fails BadWidth { kind: 1, field: 2 }
}

test "a fingerprint depends on widths, roles and where each kind ends" {
  schemas = [
    schema_of([[:unsigned_bits(63)], []]),
    schema_of([[:unsigned_bits(62)], []]),
    schema_of([[:reference], []]),
    schema_of([[], [:reference]]),
  ]

  expect Set.of(schemas.map(schema => schema.fingerprint())).size == schemas.size
}
