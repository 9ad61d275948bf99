// The layout of a packet, which FORMAT.md describes, and how to write one.

part packet_reading, packet_sizes

import crc
import cursor/low_bits { Reader, Writer }
import ./bit_streams { BadCode, read_bits, read_flag, write_bits, write_flag }
import ./codes
import ./objects { Object }
import ./schemas { Schema }
import ./snapshots { Action, Change, Snapshot }

const checksum_bytes = 4

// The size of the number that says how many low bits of each position are written plainly.
const split_bits = 6

// Writes a packet that has all of the changes, which have to be in order of id.
pub fn write(baseline: Snapshot, tick: Int, changes: [Change]) -> List<u8> {
  require tick > baseline.tick()

  var writer = bit_streams.start_writing()
  codes.write_natural(edit writer, baseline.tick())
  codes.write_natural(edit writer, tick - baseline.tick() - 1)
  write_edits(edit writer, baseline, changes.filter(change => change.action != :create))
  write_creations(edit writer, baseline.schema, changes.filter(change => change.action == :create))

  var packet = bit_streams.finish_writing(writer)
  packet.put_le32(checksum(baseline, packet))
  packet
}

// An edit is a change to an object of the baseline, which it names by position.
fn write_edits(edit writer: Writer, baseline: Snapshot, edits: [Change]) {
  codes.write_natural(edit writer, edits.size)
  last = edits.last() else return
  split = best_split(edits.size, last.position)
  write_bits(edit writer, u64(split), split_bits)

  var high = 0
  for change in edits {
    bit_streams.write_unary(edit writer, (change.position >> split) - high)
    high = change.position >> split
    write_bits(edit writer, u64(change.position), split)
    write_edit(edit writer, baseline, change)
  }
}

fn write_edit(edit writer: Writer, baseline: Snapshot, change: Change) {
  write_flag(edit writer, change.action == :update)
  if change.action == :update {
    fields = baseline.schema.fields_of(change.object.kind)
    before = baseline.object(change.position)
    codes.write_values(edit writer, fields, before.values, change.object.values)
    return
  }

  write_flag(edit writer, change.action == :replace)
  if change.action == :replace {
    write_new_object(edit writer, baseline.schema, change.object)
  }
}

fn write_creations(edit writer: Writer, schema: Schema, creations: [Change]) {
  codes.write_natural(edit writer, creations.size)
  for change in creations {
    codes.write_natural(edit writer, change.object.id)
    write_new_object(edit writer, schema, change.object)
  }
}

fn write_new_object(edit writer: Writer, schema: Schema, object: Object) {
  write_bits(edit writer, u64(object.kind), kind_bits(schema))
  codes.write_values(edit writer, schema.fields_of(object.kind), none, object.values)
}

// Returns the split that makes the positions smallest. Raising it by one adds a bit to each of them
// and halves the unary parts, so it pays while those add up to more than twice the count.
fn best_split(count: Size, last_position: Size) -> Int {
  u64(last_position / (2 * count + 1)).bit_width()
}

fn kind_bits(schema: Schema) -> Int {
  if schema.kind_count() <= 1 { 0 } else { u64(schema.kind_count() - 1).bit_width() }
}

// The checksum covers the baseline too, since a tick doesn't identify one. Each player holds a
// different state at the same tick, and none of them need match the world.
fn checksum(baseline: Snapshot, body: [u8]) -> u32 {
  crc.crc32c(crc.crc32c(0, baseline.fingerprint.le_bytes()), body)
}
