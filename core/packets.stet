// The layout of a packet, which FORMAT.md describes, and how to write one.
//
// `write` makes the packets of `encode`. A sender's packets, in sender_packets.stet, have the same
// header and changes, with more between them and another checksum.

part packet_format, packet_reading, packet_sizes, sender_packets
part proofs/packets, proofs/packet_sizes, proofs/sender_packets

import crc
import cursor/low_bits { Reader, Writer }
import ./bit_streams {
  BadCode, binary, bits_of, ends_stream, read_bits, read_flag, unary, unread, write_bits,
  write_flag, written,
}
import ./codes { natural_code, values_code }
import ./objects { Object }
import ./schemas { Schema }
import ./seals { checksum_bytes }
import ./snapshots { Action, Change, Snapshot, in_id_order }
import ./versions { Version }

// How many low bits of each position are written plainly.
type Split = Int where 0 <= it < 64
const split_bits = 6

// Writes a packet for `decode` that has all of the changes, which have to be in order of id.
pub fn write(baseline: Snapshot, tick: Int, changes: [Change]) -> List<u8> {
  require tick > baseline.tick()
  proved require can_send(baseline, changes)
  claim is_packet_of(result, baseline, tick, changes)
  claim result.size
    == total_of_all(baseline, changes).size_in_bytes(frame_bits(baseline.tick(), tick))

  var writer = bit_streams.start_writing()
  write_header(edit writer, Header { tick, baseline_tick: baseline.tick() })
  write_changes(edit writer, baseline, changes)

  var packet = bit_streams.finish_writing(writer)
  packet.put_le32(checksum(baseline, packet))
  packet
}

fn write_header(edit writer: Writer, ticks: Header) {
  proved require ticks.is_possible()
  claim written(writer) == written(old writer) + header_code(ticks)

  codes.write_natural(edit writer, ticks.baseline_tick)
  codes.write_natural(edit writer, ticks.tick - ticks.baseline_tick - 1)
}

// Writes the rest of a packet, which has its edits and then its creations.
fn write_changes(edit writer: Writer, baseline: Snapshot, changes: [Change]) {
  proved require can_send(baseline, changes)
  claim written(writer) == written(old writer) + changes_code(baseline, changes)
  claim written(writer).size == written(old writer).size + total_of_all(baseline, changes).bits()

  proof total_gives_size(baseline, changes)
  write_edits(edit writer, baseline, changes.filter(change => change.action != :create))
  write_creations(edit writer, baseline, changes.filter(change => change.action == :create))
}

// An edit is a change to an object of the baseline, which it names by position.
fn write_edits(edit writer: Writer, baseline: Snapshot, edits: [Change]) {
  spec whole = written(old writer) + edits_code(baseline, edits)
  proved require are_edits(baseline, edits)
  claim written(writer) == whole

  codes.write_natural(edit writer, edits.size)
  last = edits.last() else return
  split = best_split(edits.size, last.position)
  write_bits(edit writer, u64(split), split_bits)

  var previous: Size = 0
  for i, change in edits {
    invariant previous == position_before(edits, i)
    invariant written(writer) + edits_from(baseline, edits, split, i) == whole

    write_position(edit writer, change.position, previous, split)
    write_change(edit writer, baseline, change)
    previous = change.position
  }
}

fn write_position(edit writer: Writer, position: Size, previous: Size, split: Split) {
  claim written(writer) == written(old writer) + position_code(position, previous, split)

  bit_streams.write_unary(edit writer, (position >> split) - (previous >> split))
  write_bits(edit writer, u64(position), split)
}

fn write_creations(edit writer: Writer, baseline: Snapshot, creations: [Change]) {
  spec whole = written(old writer) + creations_code(baseline, creations)
  proved require are_creations(baseline, creations)
  claim written(writer) == whole

  codes.write_natural(edit writer, creations.size)
  for i, change in creations {
    invariant written(writer) + creations_from(baseline, creations, i) == whole

    write_change(edit writer, baseline, change)
  }
}

fn write_change(edit writer: Writer, baseline: Snapshot, change: Change) {
  proved require baseline.admits(change)
  claim written(writer) == written(old writer) + change_code(baseline, change)

  object = change.object
  if change.action == :create {
    codes.write_natural(edit writer, object.id)
    write_new_object(edit writer, baseline.schema, object)
    return
  }

  write_flag(edit writer, change.action == :update)
  if change.action == :update {
    fields = baseline.schema.fields_of(object.kind)
    codes.write_values(edit writer, fields, baseline.object(change.position).values, object.values)
    return
  }

  write_flag(edit writer, change.action == :replace)
  if change.action == :replace { write_new_object(edit writer, baseline.schema, object) }
}

fn write_new_object(edit writer: Writer, schema: Schema, object: Object) {
  proved require object.fits(schema)
  claim written(writer) == written(old writer) + new_object_code(schema, object)

  write_bits(edit writer, u64(object.kind), kind_bits(schema))
  codes.write_values(edit writer, schema.fields_of(object.kind), none, object.values)
}

// Returns the split that makes the positions smallest. Raising it by one adds a bit to each of them
// and halves the unary parts, so it pays while those add up to more than twice the count.
fn best_split(count: Size, last_position: Size) -> Split {
  u64(last_position / (2 * count + 1)).bit_width()
}

fn kind_bits(schema: Schema) -> Int {
  claim 0 <= result < 64 and schema.kind_count() <= 1 << result

  if schema.kind_count() <= 1 { 0 } else { u64(schema.kind_count() - 1).bit_width() }
}

// The checksum covers the baseline too, since a tick doesn't identify one. Each player holds a
// different state at the same tick, and none of them need match the world.
fn checksum(baseline: Snapshot, body: [u8]) -> u32 {
  crc.crc32c(crc.crc32c(0, baseline.fingerprint.le_bytes()), body)
}
