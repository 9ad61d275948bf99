import codec
import sim
import ./samples { Sketch, marker, planet, rock, sent, ship, things_from, world }
import ./views { View }

fn packet_between(baseline: Snapshot, current: Snapshot) -> List<u8> {
  write(baseline, current.tick(), baseline.changes_to(current))
}

// Adds a true checksum to any bytes, as an attacker could.
fn sealed(baseline: Snapshot, body: [u8]) -> List<u8> {
  concat([body, checksum(baseline, body).le_bytes()])
}

// Makes a packet from 0s and 1s in the order that they're read. Spaces are ignored.
fn spelled(baseline: Snapshot, text: Str) -> List<u8> {
  digits = text.bytes.filter(c => c != ' ')
  var body = List.filled(digits.size.ceil_div(8), u8(0))
  for i, digit in digits { body[i / 8] |= (digit - '0') << (i % 8) }
  sealed(baseline, body)
}

fn sample_baseline() -> Snapshot { world(1, [rock(1, x: 10), rock(2), rock(3), rock(4)]) }

fn sample_packet() -> List<u8> {
  packet_between(sample_baseline(), world(2, [rock(1), ship(3, target: 9), rock(4), planet(9)]))
}

test "the format, worked by hand" {
  current = world(3, [rock(1, x: 12), rock(2), marker(4), rock(6, is_lit: 1)])
  parts = [
    "100000 0  100000 0",   // From tick 1, with one tick skipped.
    "010000 00  000000",    // Three edits, with a split of 0.
    "1  1  1 0100 00  0",   // Position 0 is updated, and its first field grows by 2.
    "001  00",              // Position 2 is removed.
    "01  01  01",           // Position 3 is replaced by an object of kind 2.
    "100000 0",             // One creation.
    "010000 11  00  0  1",  // Its id is 6 and its kind is 0, and its flag is set.
  ]

  expect packet_between(sample_baseline(), current) == spelled(sample_baseline(), parts.join(""))
}

test "any changes read back" (before: List<Sketch>, now: List<Sketch>, tick: u32, skipped: u32) {
  baseline = world(tick, things_from(before))
  current = world(Int(tick) + skipped + 1, things_from(now))
  packet = packet_between(baseline, current)
  expect header(packet) == Header { tick: current.tick(), baseline_tick: tick }
  expect decode(baseline, packet).snapshot == current
}

test "the largest tick and id read back" {
  largest = Int.max_value()
  baseline = world(each(0, largest - 1), [])
  current = world(largest, [ship(largest, target: largest)])
  expect decode(baseline, packet_between(baseline, current)).snapshot == current
}

test "a packet only decodes against its own baseline" {
  expect decode(sample_baseline(), sample_packet()).changed == [1, 2, 3, 9]
  expect decode(world(0, []), sample_packet()) fails :wrong_baseline(1)

  slightly_off = world(1, [rock(1, x: 10), rock(2), rock(3), rock(4, x: 1)])
  expect decode(slightly_off, sample_packet()) fails :bad_checksum
}

test "a packet that's cut short or has a flipped bit is refused" {
  (baseline, packet) = (sample_baseline(), sample_packet())
  for size in 0..packet.size { expect decode(baseline, packet[..size]) fails _ }
  for bit in 0..8 * packet.size {
    var damaged = copy packet
    damaged[bit / 8] ^= u8(1) << (bit % 8)
    expect decode(baseline, damaged) fails _
  }
}

test "an impossible packet is refused, even with a true checksum" {
  (zero, one, two) = ("000000", "100000 0", "100000 1")
  baseline = world(0, [ship(1, target: 2), marker(2)])
  expect decode(baseline, spelled(baseline, "{zero}{zero} {one} 000000 1 00 {zero}")).changed == [1]

  changes: Text = each(
    "{one} 000000 001 00 {zero}",                  // A position past the end.
    "{one} 111111 01 {"1".repeat(63)} 00 {zero}",  // A position that would overflow.
    "{two} 000000 1 00 1 00 {zero}",               // The same removal twice.
    "{two} 100000 11 00 10 00 {zero}",             // Two removals that are out of order.
    "{zero} {two} 010000 00 01 010000 00 01",      // The same creation twice.
    "{one} 000000 01 00 {zero}",                   // The removal of an object that's referred to.
    "{zero} {one} {two} 01",                       // The creation of an object that exists.
    "{zero} {one} {zero} 01",                      // The creation of id 0.
    "{zero} 011111 {"0".repeat(62)}",              // Far more creations than there are.
    "{zero} {zero} 00000000",                      // A byte too many.
    "{zero} {one} 010000 00 01 1",                 // Padding that isn't zero.
  )

  expect decode(baseline, spelled(baseline, "{zero}{zero} {changes}")) fails :malformed
}

test "a forged packet is refused or gives a valid world" (before: List<Sketch>, now: List<Sketch>) {
  baseline = world(1, things_from(before))
  packet = packet_between(baseline, world(2, things_from(now)))
  for bit in 0..8 * body_of(packet).size {
    var body = copy body_of(packet)
    body[bit / 8] ^= u8(1) << (bit % 8)
    decoded = decode(baseline, sealed(baseline, body)) catch _ { continue }
    expect decoded.snapshot == world(decoded.snapshot.tick(), samples.things_in(decoded.snapshot))
  }
}

fn predicted_size(baseline: Snapshot, tick: Int, changes: [Change]) -> Int {
  var tally = Tally {}
  for change in changes { tally = tally.plus(Tally.of(baseline, change)) }
  size_in_bytes(frame_bits(baseline.tick(), tick), tally)
}

// Each doubling of the tick adds a bit, so an error of one bit shows at one of eight in a row.
test "a packet's size is predicted to the bit" (before: List<Sketch>, now: List<Sketch>) {
  baseline = world(0, things_from(before))
  current = world(1, things_from(now))
  changes = baseline.changes_to(current)
  for shift in 0..8 {
    expect write(baseline, 1 << shift, changes).size
      == predicted_size(baseline, 1 << shift, changes)
  }
}

test "edits that are scattered over a large world read back, at the predicted size" (
  picks: List<u16>,
) {
  moved = Set.of(picks.map(pick => Int(pick) % 1000))
  baseline = world(0, List.filled_by(1000, i => rock(i + 1)))
  current = world(1, List.filled_by(1000, i => rock(i + 1, x: Int(moved.has(i)))))
  packet = packet_between(baseline, current)
  expect packet.size == predicted_size(baseline, 1, baseline.changes_to(current))
  expect decode(baseline, packet).snapshot == current
}

test "no other split would make the positions smaller" (count: u16, last: u32) {
  edits = Int(count) + 1
  sizes = List.filled_by(40, split => edits * (split + 1) + (Int(last) >> split))
  expect sizes[best_split(edits, last)] == sizes.min()
}

// The checksum here was worked out from FORMAT.md by another program.
test "the checksum is the one that the format gives" {
  baseline = world(0, [rock(7, x: -3, is_lit: 1)])
  expect write(baseline, 1, []) == [0, 0, 0, 0xf6, 0xc1, 0x88, 0x72]
}

test "a tick that's cut short or too large is refused" {
  baseline = world(0, [])
  expect header(spelled(baseline, "000000")) fails :malformed
  expect header(spelled(baseline, "111111 {"0".repeat(63)} 000000")) fails :malformed
}

fn empty_world_of_markers(kind_count: Size) -> Snapshot {
  Snapshot.empty(Schema.new(List.filled(kind_count, schemas.Kind { fields: [] })))
}

test "a kind takes only the bits that the schema needs, and has to be in it" {
  creation = "000000 000000 000000 100000 0 100000 0"
  (one, three) = (empty_world_of_markers(1), empty_world_of_markers(3))
  expect decode(one, spelled(one, creation)).changed == [1]
  expect decode(three, spelled(three, "{creation} 01")).snapshot.object(0).kind == 2
  expect decode(three, spelled(three, "{creation} 11")) fails :malformed
}

test "a forged packet that removes a wide object again and again is refused cheaply" {
  schema = Schema.new([schemas.Kind { fields: List.filled(1000, :unsigned_bits(8)) }])
  baseline = Snapshot.new(schema, 0, [Object { id: 1, kind: 0, values: List.filled(1000, 1) }])

  // It has 2,047 removals of position 0.
  packet = spelled(baseline, "000000 000000 110100 00000000000 000000 {"100".repeat(2047)} 000000")
  used = sim.bytes_allocated(() => { expect decode(baseline, packet) fails :malformed })
  expect used < 100_000
}

// ---- Between a sender and a receiver ----

// These bytes were worked out from FORMAT.md by another program.
test "a sender's packet is the one that the format gives" {
  still = rock(7, x: -3, is_lit: 1)
  (baseline, current) = (world(1, [still]), world(3, [still, marker(9)]))
  changes = versions.open_changes(baseline, [sent(rock(2)), sent(rock(7))], View.new(current))
  packet = write_sender_packet(baseline, SenderFrame { tick: 3, is_tracked: true }, changes)
  expect codec.hex(packet) == "81c08707e8c74101600283040970a908"
}

test "a sender's packet reads back, and its size is predicted to the bit" (
  before: List<Sketch>,
  between: List<Sketch>,
  now: List<Sketch>,
) {
  (baseline, current) = (world(0, things_from(before)), world(1, things_from(now)))
  changes = versions.open_changes(baseline, things_from(between).map(sent), View.new(current))
  var tally = Tally {}
  for change in changes { tally = tally.plus(Tally.of(baseline, change)) }

  for shift in 0..8 {
    tick = 1 << shift
    packet = write_sender_packet(baseline, SenderFrame { tick, is_tracked: true }, changes)
    expect packet.size == size_in_bytes(sender_frame_bits(0, tick), tally)
    expect sender_header(packet) == Header { tick, baseline_tick: 0 }
    expect read_sender_packet(baseline, packet).versions.sorted_by(it => it.id)
      == changes.map(it => Version.of(tick, it))
  }
}

test "a packet with changes is refused unless it's tracked" {
  baseline = world(0, [])
  changes = baseline.changes_to(world(1, [rock(1)]))
  packet = write_sender_packet(baseline, SenderFrame { tick: 1, is_tracked: false }, changes)
  expect read_sender_packet(baseline, packet) fails :malformed
}

test "neither format is taken for the other" {
  packet = write_sender_packet(sample_baseline(), SenderFrame { tick: 2, is_tracked: true }, [])
  expect decode(sample_baseline(), packet) fails :bad_checksum
  expect sender_header(sample_packet()) fails :bad_checksum
}
