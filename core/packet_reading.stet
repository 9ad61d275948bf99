// Reads packets. Anyone can work out a checksum, so nothing here trusts a packet for having one.

part of packets

// The tick of the state that a packet leads to, and of the one that it has to be decoded against.
pub data Header { tick: Int, baseline_tick: Int }

// What the player now holds, and the ids that the packet created, changed or removed, in order.
// Other objects may differ from the previous packet's too, unless that was the baseline.
pub data Decoded { snapshot: Snapshot, changed: List<Int> }

pub type BadPacket =
  // It isn't a packet, or it would lead to an impossible world.
  | malformed
  // It needs the baseline that has this tick.
  | wrong_baseline(Int)
  // It's damaged, or the baseline or the schema differs from the encoder's.
  | bad_checksum

pub BadPacket is Shown {
  fn text(self) -> Text {
    match self {
      :malformed => "the packet is malformed"
      :wrong_baseline(tick) => "the packet needs the baseline of tick {tick}"
      :bad_checksum => "the packet is damaged, or the baseline or schema differs from the encoder's"
    }
  }
}

// Says which baseline a packet needs. Only `decode` checks for damage, so don't acknowledge the
// tick until that has succeeded.
export fn header(packet: [u8]) -> Header fails BadPacket {
  claim never panics
  claim every ticks: Header {
    if has_header(packet, ticks) { succeeds and result == ticks }
  }

  var reader = bit_streams.start_reading(body_of(packet))
  read_header(edit reader) catch _ { fail :malformed }
}

// Applies a packet to the baseline that it names, and leaves that baseline as it is.
export fn decode(baseline: Snapshot, packet: [u8]) -> Decoded fails BadPacket {
  // A panic would end the host's process.
  claim never panics
  claim if succeeds { result.snapshot.tick() > baseline.tick() }

  // It takes no packet that names another tick, or whose checksum is wrong for this baseline.
  claim if succeeds {
    checked = packet[..packet.size - checksum_bytes]
    header(packet).baseline_tick == baseline.tick()
      and packet.le32(checked.size) == checksum(baseline, checked)
  }

  // Whatever was written is read back, and then applied as the encoder applies it.
  claim every tick: Int {
    every sent: List<Change> {
      if is_packet_of(packet, baseline, tick, sent) and baseline.after(tick, sent) returns state {
        succeeds
          and result.snapshot == state
          and result.changed == sent.map(change => change.object.id)
      }
    }
  }

  body = body_of(packet)
  var reader = bit_streams.start_reading(body)
  ticks = read_header(edit reader) catch _ { fail :malformed }
  if ticks.baseline_tick != baseline.tick() { fail :wrong_baseline(ticks.baseline_tick) }
  if packet.load_le32(body.size) != checksum(baseline, body) { fail :bad_checksum }

  received = read_changes(edit reader, baseline) catch _ { fail :malformed }
  var changes = received.map(each => each.change())
  put_in_order(edit changes)
  snapshot = baseline.after(ticks.tick, changes) catch _ { fail :malformed }
  Decoded { snapshot, changed: changes.map(change => change.object.id) }
}

fn put_in_order(edit changes: [Change]) fails BadPacket {
  claim if succeeds { in_id_order(changes) }
  claim every sent: List<Change> {
    if in_id_order(sent) and old changes == edits_among(sent) + creations_among(sent) {
      succeeds and changes == sent
    }
  }

  changes.sort_by_int(change => change.object.id)

  // These are the changes that were sent, and they have only one order by id.
  prove every sent: List<Change> {
    if in_id_order(sent) and old changes == edits_among(sent) + creations_among(sent) {
      changes == sent
    }
  }

  for i in 1..changes.size {
    if changes[i - 1].object.id == changes[i].object.id { fail :malformed }
  }
}

fn body_of(packet: [u8]) -> [u8] fails BadPacket {
  packet.slice(0, packet.size - checksum_bytes) else fail :malformed
}

fn read_header(edit reader: Reader) -> Header fails BadCode {
  claim if succeeds { result.is_possible() }
  claim every sent: Header {
    if sent.is_possible() and header_code(sent).is_prefix_of(unread(old reader)) {
      succeeds and result == sent and unread(old reader) == header_code(sent) + unread(reader)
    }
  }

  baseline_tick = codes.read_natural(edit reader)
  skipped = codes.read_natural(edit reader)
  if skipped >= Int.max_value() - baseline_tick { fail BadCode {} }
  Header { tick: baseline_tick + skipped + 1, baseline_tick }
}

// A change that owns its values.
data Received { action: Action, position: Size, id: Int, kind: Int, values: List<Int> }

fn Received.change(self) -> Change {
  object = Object { id: @id, kind: @kind, values: @values }
  Change { action: @action, position: @position, object }
}

spec fn stand_for(received: [Received], changes: [Change]) -> Bool {
  received.size == changes.size
    and every i in 0..changes.size { received[i].change() == changes[i] }
}

// Reads the rest of a packet, which has its edits and then its creations.
fn read_changes(edit reader: Reader, baseline: Snapshot) -> List<Received> fails BadCode {
  claim every sent: List<Change> {
    if can_send(baseline, sent) and ends_stream(changes_code(baseline, sent), unread(old reader)) {
      succeeds and stand_for(result, edits_among(sent) + creations_among(sent))
    }
  }

  prove every sent: List<Change> {
    if can_send(baseline, sent) {
      are_edits(baseline, edits_among(sent)) and are_creations(baseline, creations_among(sent))
    }
  }

  var received = read_edits(edit reader, baseline)
  received.append(read_creations(edit reader, baseline))
  bit_streams.finish_reading(edit reader)
  received
}

fn read_edits(edit reader: Reader, baseline: Snapshot) -> List<Received> fails BadCode {
  // No object is read twice. A removal copies a whole object for a few bits, so repeating one would
  // let a small packet fill the player's memory.
  claim before read_edit(position: at) { read_edit(position: at) never called }

  claim every sent: List<Change> {
    if are_edits(baseline, sent) and edits_code(baseline, sent).is_prefix_of(unread(old reader)) {
      succeeds
        and stand_for(result, sent)
        and unread(old reader) == edits_code(baseline, sent) + unread(reader)
    }
  }

  count = codes.read_natural(edit reader)
  if count == 0 { return [] }

  split: Split = read_bits(edit reader, split_bits)
  var edits = List<Received>(), position: Size = 0
  for i in 0..count {
    invariant position <= baseline.count()
    invariant every later: Size {
      if i == 0 or later > position { read_edit(position: later) never called }
    }

    invariant every sent: List<Change> {
      code = edits_code(baseline, sent)
      if are_edits(baseline, sent) and code.is_prefix_of(unread(old reader)) {
        count == sent.size
          and split == split_of(sent)
          and position == position_before(sent, i)
          and stand_for(edits, sent[..i])
          and unread(reader)
            == edits_from(baseline, sent, split, i) + unread(old reader)[code.size..]
      }
    }

    next = read_position(edit reader, position, split, baseline.count())
    if i > 0 and next <= position { fail BadCode {} }
    position = next
    edits.push(read_edit(edit reader, baseline, position))
  }

  edits
}

fn read_position(edit reader: Reader, previous: Size, split: Split, limit: Size) -> Size
    fails BadCode {
  claim if succeeds { result < limit }
  claim every sent: Size {
    if previous <= sent < limit
        and position_code(sent, previous, split).is_prefix_of(unread(old reader)) {
      succeeds
        and result == sent
        and unread(old reader) == position_code(sent, previous, split) + unread(reader)
    }
  }

  prove every sent: Size {
    position_code(sent, previous, split)
      == unary((sent >> split) - (previous >> split)) + binary(low_part(sent, split), split)
  } by {
    position_has_two_parts(sent, previous, split)
  }

  high = (previous >> split) + bit_streams.read_unary(edit reader)
  if high > limit >> split { fail BadCode {} }
  position = (high << split) + read_bits(edit reader, split)
  if position >= limit { fail BadCode {} }
  position
}

fn read_edit(edit reader: Reader, baseline: Snapshot, position: Size) -> Received fails BadCode {
  require position < baseline.count()
  claim every sent: Change {
    if baseline.admits(sent)
        and sent.action != :create
        and sent.position == position
        and change_code(baseline, sent).is_prefix_of(unread(old reader)) {
      succeeds
        and result.change() == sent
        and unread(old reader) == change_code(baseline, sent) + unread(reader)
    }
  }

  before = baseline.object(position)
  is_update = read_flag(edit reader)
  if is_update {
    values = codes.read_values(edit reader, baseline.schema.fields_of(before.kind), before.values)
    return Received { action: :update, position, id: before.id, kind: before.kind, values }
  }

  is_replaced = read_flag(edit reader)
  if is_replaced {
    (kind, values) = read_new_object(edit reader, baseline.schema)
    return Received { action: :replace, position, id: before.id, kind, values }
  }

  Received { action: :remove, position, id: before.id, kind: before.kind, values: before.values }
}

fn read_creations(edit reader: Reader, baseline: Snapshot) -> List<Received> fails BadCode {
  claim every sent: List<Change> {
    if are_creations(baseline, sent)
        and creations_code(baseline, sent).is_prefix_of(unread(old reader)) {
      succeeds
        and stand_for(result, sent)
        and unread(old reader) == creations_code(baseline, sent) + unread(reader)
    }
  }

  count = codes.read_natural(edit reader)
  var creations = List<Received>()
  for i in 0..count {
    invariant every sent: List<Change> {
      code = creations_code(baseline, sent)
      if are_creations(baseline, sent) and code.is_prefix_of(unread(old reader)) {
        count == sent.size
          and stand_for(creations, sent[..i])
          and unread(reader) == creations_from(baseline, sent, i) + unread(old reader)[code.size..]
      }
    }

    creations.push(read_creation(edit reader, baseline))
  }

  creations
}

fn read_creation(edit reader: Reader, baseline: Snapshot) -> Received fails BadCode {
  claim every sent: Change {
    if baseline.admits(sent)
        and sent.action == :create
        and change_code(baseline, sent).is_prefix_of(unread(old reader)) {
      succeeds
        and result.change() == sent
        and unread(old reader) == change_code(baseline, sent) + unread(reader)
    }
  }

  id = codes.read_natural(edit reader)
  if baseline.has(id) { fail BadCode {} }
  (kind, values) = read_new_object(edit reader, baseline.schema)
  Received { action: :create, position: baseline.position_for(id), id, kind, values }
}

fn read_new_object(edit reader: Reader, schema: Schema) -> (Int, List<Int>) fails BadCode {
  claim every sent: Object {
    if sent.fits(schema) and new_object_code(schema, sent).is_prefix_of(unread(old reader)) {
      succeeds
        and result.0 == sent.kind
        and result.1 == sent.values
        and unread(old reader) == new_object_code(schema, sent) + unread(reader)
    }
  }

  kind = read_bits(edit reader, kind_bits(schema))
  if kind >= schema.kind_count() { fail BadCode {} }
  (kind, codes.read_values(edit reader, schema.fields_of(kind), none))
}
