// The packets between a sender and a receiver, which FORMAT.md describes. They have the same edits
// and creations as `encode`'s, and can also withdraw an object that's in no baseline yet.

part of packets

// A tracked packet is one that both sides remember until it's settled.
pub data SenderFrame { tick: Int, is_tracked: Bool }

// The size of all but the changes, including the flag and the bit that ends the withdrawals.
pub fn sender_frame_bits(baseline_tick: Int, tick: Int) -> Int {
  frame_bits(baseline_tick, tick) + seals.mark_bits + 2
}

// Writes a packet for a receiver that has all of the changes, which have to be in order of id.
pub fn write_sender_packet(baseline: Snapshot, frame: SenderFrame, changes: [Change]) -> List<u8> {
  require frame.tick > baseline.tick()
  proved require in_id_order(changes)
    and every change in changes { baseline.admits_from_sender(change) }
  claim if frame.is_tracked or changes.is_empty() {
    is_sender_packet_of(result, baseline, frame, changes)
  }

  claim result.size
    == total_of_all(baseline, changes).size_in_bytes(sender_frame_bits(baseline.tick(), frame.tick))

  proof withdrawals_add_their_bits(baseline, changes)

  var writer = bit_streams.start_writing()
  write_header(edit writer, Header { tick: frame.tick, baseline_tick: baseline.tick() })
  write_bits(edit writer, u64(seals.mark_of(baseline)), seals.mark_bits)
  write_flag(edit writer, frame.is_tracked)
  write_withdrawals(edit writer, changes.filter(change => baseline.is_withdrawal(change)))
  write_changes(edit writer, baseline, changes.filter(change => not baseline.is_withdrawal(change)))
  seals.seal(:packet, bit_streams.finish_writing(writer))
}

fn write_withdrawals(edit writer: Writer, withdrawals: [Change]) {
  spec whole = written(old writer) + withdrawals_from(withdrawals, 0)
  claim written(writer).size == written(old writer).size + withdrawal_bits(withdrawals) + 1
  claim written(writer) == whole and have_ids(withdrawals)

  for i, change in withdrawals {
    invariant written(writer) + withdrawals_from(withdrawals, i) == whole

    write_flag(edit writer, true)
    codes.write_natural(edit writer, change.object.id)
  }

  write_flag(edit writer, false)
}

// Checks a packet for damage, which takes no baseline, and says which one it needs.
pub fn sender_header(packet: [u8]) -> Header fails BadPacket {
  if seals.unseal(:packet, packet) is none { fail :bad_checksum }
  header(packet)
}

pub data Carried { is_tracked: Bool, versions: List<Version> }

// Whether these are just the versions that the changes leave, in any order.
pub spec fn are_versions_of(versions: [Version], tick: Int, changes: [Change]) -> Bool {
  (every change in changes {
    any version in versions { version.is_of(tick, change) }
  })
    and every version in versions {
      any change in changes { version.is_of(tick, change) }
    }
}

// Reads a packet that `sender_header` has passed, against the baseline that it names.
pub fn read_sender_packet(baseline: Snapshot, packet: [u8]) -> Carried fails BadPacket {
  claim if succeeds {
    every version in result.versions { version.tick == header(packet).tick }
  }

  // Whatever was written is read back.
  claim every frame: SenderFrame {
    every sent: List<Change> {
      if is_sender_packet_of(packet, baseline, frame, sent) {
        succeeds
          and result.is_tracked == frame.is_tracked
          and are_versions_of(result.versions, frame.tick, sent)
      }
    }
  }

  var reader = bit_streams.start_reading(body_of(packet))
  ticks = read_header(edit reader) catch _ { fail :malformed }
  mark = read_bits(edit reader, seals.mark_bits) catch _ { fail :malformed }
  if mark != seals.mark_of(baseline) { fail :bad_checksum }
  read_carried(edit reader, baseline, ticks.tick) catch _ { fail :malformed }
}

fn read_carried(edit reader: Reader, baseline: Snapshot, tick: Int) -> Carried fails BadCode {
  claim if succeeds { result.is_tracked or result.versions.is_empty() }
  claim if succeeds {
    every version in result.versions { version.tick == tick }
  }

  claim every flag: Bool {
    every sent: List<Change> {
      if can_carry(baseline, flag, sent)
          and ends_stream(carried_code(baseline, flag, sent), unread(old reader)) {
        succeeds and result.is_tracked == flag and are_versions_of(result.versions, tick, sent)
      }
    }
  }

  is_tracked = read_flag(edit reader)
  withdrawn = read_withdrawals(edit reader, tick)
  others = read_changes(edit reader, baseline).map(each => Version.of(tick, each.change()))
  prove every sent: List<Change> {
    if withdraw(withdrawn, tick, withdrawals_among(baseline, sent))
        and line_up(others, tick, as_written(others_among(baseline, sent))) {
      are_versions_of(withdrawn + others, tick, sent)
    }
  } by {
    both_parts_cover(baseline, sent, tick, withdrawn, others)
  }

  versions = withdrawn + others

  // Changes have to be remembered, and only tracked packets count toward the limit on that.
  if not is_tracked and not versions.is_empty() { fail BadCode {} }
  Carried { is_tracked, versions }
}

spec fn withdraw(versions: [Version], tick: Int, changes: [Change]) -> Bool {
  versions.size == changes.size and every i, version in versions {
    version.tick == tick and version.id == changes[i].object.id and version.state is none
  }
}

fn read_withdrawals(edit reader: Reader, tick: Int) -> List<Version> fails BadCode {
  claim if succeeds {
    every version in result { version.tick == tick }
  }

  claim every sent: List<Change> {
    if have_ids(sent) and withdrawals_from(sent, 0).is_prefix_of(unread(old reader)) {
      succeeds
        and withdraw(result, tick, sent)
        and unread(old reader) == withdrawals_from(sent, 0) + unread(reader)
    }
  }

  var versions = List<Version>()
  loop {
    invariant every sent: List<Change> {
      code = withdrawals_from(sent, 0)
      if have_ids(sent) and code.is_prefix_of(unread(old reader)) {
        versions.size <= sent.size
          and withdraw(versions, tick, sent[..versions.size])
          and unread(reader)
            == withdrawals_from(sent, versions.size) + unread(old reader)[code.size..]
      }
    }

    if not read_flag(edit reader) { return versions }
    versions.push(Version { tick, id: codes.read_natural(edit reader), state: none })
  }
}
