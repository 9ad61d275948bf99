// Reads packets. Anyone can work out a checksum, so nothing here trusts a packet for having one.

part of packets

// The tick of the state that a packet leads to, and of the one that it has to be decoded against.
pub data Header { tick: Int, baseline_tick: Int }

// What the player now holds, and the ids that the packet created, changed or removed, in order.
pub data Decoded { snapshot: Snapshot, changed: List<Int> }

pub type BadPacket =
  // It isn't a packet, or it would lead to an impossible world.
  | malformed
  // It needs the baseline that has this tick.
  | wrong_baseline(Int)
  // It's damaged, or the baseline or the schema differs from the encoder's.
  | bad_checksum

pub BadPacket is Shown {
  fn text(self) -> Text {
    match self {
      :malformed => "the packet is malformed"
      :wrong_baseline(tick) => "the packet needs the baseline of tick {tick}"
      :bad_checksum => "the packet is damaged, or the baseline or schema differs from the encoder's"
    }
  }
}

// Says which baseline a packet needs. Only `decode` checks for damage, so don't acknowledge the
// tick until that has succeeded.
export fn header(packet: [u8]) -> Header fails BadPacket {
  claim never panics

  var reader = bit_streams.start_reading(body_of(packet))
  read_header(edit reader) catch _ { fail :malformed }
}

// Applies a packet to the baseline that it names, and leaves that baseline as it is.
export fn decode(baseline: Snapshot, packet: [u8]) -> Decoded fails BadPacket {
  // A panic would end the host's process.
  claim never panics
  claim if succeeds { result.snapshot.tick() > baseline.tick() }

  body = body_of(packet)
  var reader = bit_streams.start_reading(body)
  ticks = read_header(edit reader) catch _ { fail :malformed }
  if ticks.baseline_tick != baseline.tick() { fail :wrong_baseline(ticks.baseline_tick) }
  if packet.load_le32(body.size) != checksum(baseline, body) { fail :bad_checksum }

  received = read_changes(edit reader, baseline) catch _ { fail :malformed }
  changes = received.map(each => each.change())
  snapshot = baseline.after(ticks.tick, changes) catch _ { fail :malformed }
  Decoded { snapshot, changed: received.map(each => each.id) }
}

fn body_of(packet: [u8]) -> [u8] fails BadPacket {
  packet.slice(0, packet.size - checksum_bytes) else fail :malformed
}

fn read_header(edit reader: Reader) -> Header fails BadCode {
  baseline_tick = codes.read_natural(edit reader)
  skipped = codes.read_natural(edit reader)
  if skipped >= Int.max_value() - baseline_tick { fail BadCode {} }
  Header { tick: baseline_tick + skipped + 1, baseline_tick }
}

// A change that owns its values.
data Received { action: Action, position: Size, id: Int, kind: Int, values: List<Int> }

fn Received.change(self) -> Change {
  object = Object { id: @id, kind: @kind, values: @values }
  Change { action: @action, position: @position, object }
}

// Reads the rest of a packet, and returns its changes in order of id.
fn read_changes(edit reader: Reader, baseline: Snapshot) -> List<Received> fails BadCode {
  var received = read_edits(edit reader, baseline)
  received.append(read_creations(edit reader, baseline))
  bit_streams.finish_reading(edit reader)

  received.sort_by_int(each => each.id)
  for i in 1..received.size {
    if received[i - 1].id == received[i].id { fail BadCode {} }
  }

  received
}

fn read_edits(edit reader: Reader, baseline: Snapshot) -> List<Received> fails BadCode {
  count = codes.read_natural(edit reader)
  if count == 0 { return [] }

  split = read_bits(edit reader, split_bits)
  var edits = List<Received>(), high = 0
  for _ in 0..count {
    high += bit_streams.read_unary(edit reader)
    if high > baseline.count() >> split { fail BadCode {} }
    position = (high << split) + read_bits(edit reader, split)
    if position >= baseline.count() { fail BadCode {} }
    edits.push(read_edit(edit reader, baseline, position))
  }

  edits
}

fn read_edit(edit reader: Reader, baseline: Snapshot, position: Size) -> Received fails BadCode {
  before = baseline.object(position)
  is_update = read_flag(edit reader)
  if is_update {
    values = codes.read_values(edit reader, baseline.schema.fields_of(before.kind), before.values)
    return Received { action: :update, position, id: before.id, kind: before.kind, values }
  }

  is_replaced = read_flag(edit reader)
  if is_replaced {
    (kind, values) = read_new_object(edit reader, baseline.schema)
    return Received { action: :replace, position, id: before.id, kind, values }
  }

  Received { action: :remove, position, id: before.id, kind: before.kind, values: before.values }
}

fn read_creations(edit reader: Reader, baseline: Snapshot) -> List<Received> fails BadCode {
  count = codes.read_natural(edit reader)
  var creations = List<Received>()
  for _ in 0..count {
    id = codes.read_natural(edit reader)
    if baseline.has(id) { fail BadCode {} }
    (kind, values) = read_new_object(edit reader, baseline.schema)
    position = baseline.position_for(id)
    creations.push(Received { action: :create, position, id, kind, values })
  }

  creations
}

fn read_new_object(edit reader: Reader, schema: Schema) -> (Int, List<Int>) fails BadCode {
  kind = read_bits(edit reader, kind_bits(schema))
  if kind >= schema.kind_count() { fail BadCode {} }
  (kind, codes.read_values(edit reader, schema.fields_of(kind), none))
}
