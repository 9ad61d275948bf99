// The packets between a sender and a receiver, which FORMAT.md describes. They have the same edits
// and creations as `encode`'s, and can also withdraw an object that's in no baseline yet.

part of packets

// A tracked packet is one that both sides remember until it's settled.
pub data SessionFrame { tick: Int, is_tracked: Bool }

// The size of all but the changes, including the flag and the bit that ends the withdrawals.
pub fn session_frame_bits(baseline_tick: Int, tick: Int) -> Int {
  frame_bits(baseline_tick, tick) + seals.mark_bits + 2
}

pub fn Tally.in_session(baseline: Snapshot, change: Change) -> Tally {
  proved require baseline.admits_in_session(change)
  claim result.total() == session_total_of(baseline, change)

  if baseline.is_withdrawal(change) {
    Tally { own_bits: 1 + codes.natural_size(change.object.id) }
  } else {
    Tally.of(baseline, change)
  }
}

// Writes a packet that has all of the changes, which have to be in order of id.
pub fn write_session_packet(
  baseline: Snapshot,
  frame: SessionFrame,
  changes: [Change],
) -> List<u8> {
  require frame.tick > baseline.tick()
  proved require in_id_order(changes)
    and every change in changes { baseline.admits_in_session(change) }
  claim result.size == session_total(baseline, changes)
    .size_in_bytes(session_frame_bits(baseline.tick(), frame.tick))

  var writer = bit_streams.start_writing()
  codes.write_natural(edit writer, baseline.tick())
  codes.write_natural(edit writer, frame.tick - baseline.tick() - 1)
  write_bits(edit writer, u64(seals.mark_of(baseline)), seals.mark_bits)
  write_flag(edit writer, frame.is_tracked)

  others = changes.filter(change => not baseline.is_withdrawal(change))
  proof {
    changes_divide(baseline, others)
    total_gives_size(baseline, others)
    session_total_has_parts(baseline, changes)
  }

  write_withdrawals(edit writer, changes.filter(change => baseline.is_withdrawal(change)))
  write_edits(edit writer, baseline, others.filter(change => change.action != :create))
  write_creations(edit writer, baseline, others.filter(change => change.action == :create))
  seals.seal(:packet, bit_streams.finish_writing(writer))
}

fn write_withdrawals(edit writer: Writer, withdrawals: [Change]) {
  claim written(writer).size == written(old writer).size + withdrawal_bits(withdrawals) + 1

  for change in withdrawals {
    write_flag(edit writer, true)
    codes.write_natural(edit writer, change.object.id)
  }

  write_flag(edit writer, false)
}

// Checks a packet for damage, which takes no baseline, and says which one it needs.
pub fn session_header(packet: [u8]) -> Header fails BadPacket {
  if seals.unseal(:packet, packet) is none { fail :bad_checksum }
  header(packet)
}

pub data Carried { is_tracked: Bool, versions: List<Version> }

// Reads a packet that `session_header` has passed, against the baseline that it names.
pub fn read_session_packet(baseline: Snapshot, packet: [u8]) -> Carried fails BadPacket {
  claim if succeeds {
    every version in result.versions { version.tick == header(packet).tick }
  }

  var reader = bit_streams.start_reading(body_of(packet))
  ticks = read_header(edit reader) catch _ { fail :malformed }
  mark = read_bits(edit reader, seals.mark_bits) catch _ { fail :malformed }
  if mark != seals.mark_of(baseline) { fail :bad_checksum }
  read_carried(edit reader, baseline, ticks.tick) catch _ { fail :malformed }
}

fn read_carried(edit reader: Reader, baseline: Snapshot, tick: Int) -> Carried fails BadCode {
  claim if succeeds { result.is_tracked or result.versions.is_empty() }
  claim if succeeds {
    every version in result.versions { version.tick == tick }
  }

  is_tracked = read_flag(edit reader)
  var versions = List<Version>()
  while read_flag(edit reader) {
    versions.push(Version { tick, id: codes.read_natural(edit reader), state: none })
  }

  for each in read_changes(edit reader, baseline) { versions.push(Version.of(tick, each.change())) }

  // Changes have to be remembered, and only tracked packets count toward the limit on that.
  if not is_tracked and not versions.is_empty() { fail BadCode {} }
  Carried { is_tracked, versions }
}
