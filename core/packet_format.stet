// FORMAT.md's packet, as a list of bits. The writer, the reader and the tally are each proved
// against this.

part of packets

// Whether `packet` is the one that has these changes.
pub spec fn is_packet_of(packet: [u8], baseline: Snapshot, tick: Int, changes: [Change]) -> Bool {
  if not 0 <= tick <= Int.max_value() { return false }
  ticks = Header { tick, baseline_tick: baseline.tick() }
  if not has_header(packet, ticks) { return false }

  body = packet[..packet.size - checksum_bytes]
  can_send(baseline, changes)
    and ends_stream(changes_code(baseline, changes), bits_of(body)[header_code(ticks).size..])
    and packet.load_le32(body.size) == checksum(baseline, body)
}

pub spec fn can_send(baseline: Snapshot, changes: [Change]) -> Bool {
  in_id_order(changes) and every change in changes { baseline.admits(change) }
}

pub spec fn has_header(packet: [u8], ticks: Header) -> Bool {
  packet.size >= checksum_bytes
    and ticks.is_possible()
    and header_code(ticks).is_prefix_of(bits_of(packet[..packet.size - checksum_bytes]))
}

spec fn Header.is_possible(self) -> Bool { 0 <= @baseline_tick < @tick }

spec fn header_code(ticks: Header) -> [Int] {
  opaque

  natural_code(ticks.baseline_tick) + natural_code(ticks.tick - ticks.baseline_tick - 1)
}

spec fn changes_code(baseline: Snapshot, changes: [Change]) -> [Int] {
  opaque

  edits_code(baseline, edits_among(changes)) + creations_code(baseline, creations_among(changes))
}

// ---- Edits ----

spec fn edits_among(changes: [Change]) -> [Change] {
  changes.filter(change => change.action != :create)
}

spec fn are_edits(baseline: Snapshot, changes: [Change]) -> Bool {
  (every change in changes { baseline.admits(change) and change.action != :create })
    and every i in 1..changes.size { changes[i - 1].position < changes[i].position }
}

spec fn edits_code(baseline: Snapshot, edits: [Change]) -> [Int] {
  opaque

  if edits.size == 0 { return natural_code(0) }
  split = split_of(edits)
  natural_code(edits.size) + binary(split, split_bits) + edits_from(baseline, edits, split, 0)
}

spec fn split_of(edits: [Change]) -> Split {
  exact_split(edits.size, position_before(edits, edits.size))
}

// `best_split`, for a proof's numbers, which have no limit.
spec fn exact_split(count: Int, last_position: Int) -> Split {
  opaque

  if 0 <= count <= 1 << 56 and 0 <= last_position <= 1 << 56 {
    best_split(count, last_position)
  } else {
    0
  }
}

spec fn position_before(edits: [Change], i: Int) -> Size {
  if 0 < i <= edits.size { edits[i - 1].position } else { 0 }
}

spec fn edits_from(baseline: Snapshot, edits: [Change], split: Split, i: Int) -> [Int] {
  decreases edits.size - i

  if not 0 <= i < edits.size { return [] }
  position_code(edits[i].position, position_before(edits, i), split)
    + change_code(baseline, edits[i])
    + edits_from(baseline, edits, split, i + 1)
}

spec fn position_code(position: Size, previous: Size, split: Split) -> [Int] {
  opaque

  unary((position >> split) - (previous >> split)) + binary(position, split)
}

// ---- Creations ----

spec fn creations_among(changes: [Change]) -> [Change] {
  changes.filter(change => change.action == :create)
}

spec fn are_creations(baseline: Snapshot, changes: [Change]) -> Bool {
  every change in changes { baseline.admits(change) and change.action == :create }
}

spec fn creations_code(baseline: Snapshot, creations: [Change]) -> [Int] {
  opaque

  natural_code(creations.size) + creations_from(baseline, creations, 0)
}

spec fn creations_from(baseline: Snapshot, creations: [Change], i: Int) -> [Int] {
  decreases creations.size - i

  if not 0 <= i < creations.size { return [] }
  change_code(baseline, creations[i]) + creations_from(baseline, creations, i + 1)
}

// ---- One change, apart from its position ----

spec fn change_code(baseline: Snapshot, change: Change) -> [Int] {
  opaque

  if not baseline.admits(change) { return [] }
  (schema, object) = (baseline.schema, change.object)
  match change.action {
    :create => natural_code(object.id) + new_object_code(schema, object)
    :update => {
      before = baseline.objects()[change.position]
      [1] + values_code(schema.fields_of(object.kind), before.values, object.values)
    }
    :replace => [0, 1] + new_object_code(schema, object)
    :remove => [0, 0]
  }
}

spec fn new_object_code(schema: Schema, object: Object) -> [Int] {
  opaque

  require object.fits(schema)

  binary(object.kind, kind_bits(schema))
    + values_code(schema.fields_of(object.kind), none, object.values)
}

// ---- A packet from a sender ----

// Whether `packet` is the one that has these changes.
pub spec fn is_sender_packet_of(
  packet: [u8],
  baseline: Snapshot,
  frame: SenderFrame,
  changes: [Change],
) -> Bool {
  ticks = Header { tick: frame.tick, baseline_tick: baseline.tick() }
  if not has_header(packet, ticks) { return false }

  rest = bits_of(packet[..packet.size - checksum_bytes])[header_code(ticks).size..]
  mark = binary(seals.mark_of(baseline), seals.mark_bits)
  can_carry(baseline, frame.is_tracked, changes)
    and ends_stream(mark + carried_code(baseline, frame.is_tracked, changes), rest)
    and seals.unseal(:packet, packet) is not none
}

spec fn can_carry(baseline: Snapshot, is_tracked: Bool, changes: [Change]) -> Bool {
  (is_tracked or changes.size == 0)
    and can_send(baseline, others_among(baseline, changes))
    and have_ids(withdrawals_among(baseline, changes))
}

spec fn have_ids(changes: [Change]) -> Bool {
  every change in changes { change.object.id >= 0 }
}

spec fn carried_code(baseline: Snapshot, is_tracked: Bool, changes: [Change]) -> [Int] {
  [Int(is_tracked)]
    + withdrawals_from(withdrawals_among(baseline, changes), 0)
    + changes_code(baseline, others_among(baseline, changes))
}

spec fn withdrawals_from(withdrawals: [Change], i: Int) -> [Int] {
  decreases withdrawals.size - i

  if not 0 <= i < withdrawals.size { return [0] }
  [1] + natural_code(withdrawals[i].object.id) + withdrawals_from(withdrawals, i + 1)
}
