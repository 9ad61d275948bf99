// Works out the exact size of a packet without writing it.

part of packets

// All that a packet's size depends on, for some set of changes.
pub data Tally {
  // The bits that each change takes whatever else is sent.
  own_bits: Int = 0,
  edits: Size = 0,
  creations: Size = 0,
  last_position: Size = 0,
} where own_bits >= 0

// A tally as claims see it, whose sums can't overflow.
pub spec data Total {
  own_bits: Int = 0,
  edits: Int = 0,
  creations: Int = 0,
  last_position: Size = 0,
} where own_bits >= 0, edits >= 0, creations >= 0

pub spec fn Tally.total(self) -> Total {
  Total { own_bits: @own_bits, edits: @edits, creations: @creations, last_position: @last_position }
}

pub spec fn Total.plus(self, other: Total) -> Total {
  Total {
    own_bits: @own_bits + other.own_bits,
    edits: @edits + other.edits,
    creations: @creations + other.creations,
    last_position: max(@last_position, other.last_position),
  }
}

pub spec fn total_of(baseline: Snapshot, change: Change) -> Total {
  opaque

  if baseline.is_withdrawal(change) {
    return Total { own_bits: 1 + natural_code(change.object.id).size }
  }

  own_bits = change_code(baseline, change).size
  if change.action == :create { return Total { own_bits, creations: 1 } }
  Total { own_bits, edits: 1, last_position: change.position }
}

pub spec fn total_of_all(baseline: Snapshot, changes: [Change]) -> Total {
  claim result.edits + result.creations <= changes.size
  claim if (every change in changes { baseline.admits(change) }) {
    result.edits + result.creations == changes.size
  }

  last = changes.last() else return Total {}
  total_of_all(baseline, changes[..changes.size - 1]).plus(total_of(baseline, last))
}

spec fn Total.bits(self) -> Int {
  opaque

  split = exact_split(@edits, @last_position)
  positions = if @edits == 0 { 0 } else { positions_size(@edits, @last_position, split) }
  @own_bits + positions + natural_code(@edits).size + natural_code(@creations).size
}

spec fn positions_size(count: Int, last_position: Size, split: Split) -> Int {
  split_bits + count * (split + 1) + (last_position >> split)
}

pub spec fn Total.size_in_bytes(self, frame: Int) -> Int { (frame + @bits() + 7) / 8 }

pub inline fn Tally.of(baseline: Snapshot, change: Change) -> Tally {
  proved require baseline.admits_from_sender(change)
  claim result.total() == total_of(baseline, change)

  object = change.object
  if baseline.is_withdrawal(change) { return Tally { own_bits: 1 + codes.natural_size(object.id) } }

  own_bits = match change.action {
    :create => codes.natural_size(object.id) + new_object_bits(baseline.schema, object)
    :update => {
      before = baseline.object(change.position)
      1 + codes.values_size(baseline.schema.fields_of(object.kind), before.values, object.values)
    }
    :replace => 2 + new_object_bits(baseline.schema, object)
    :remove => 2
  }

  if change.action == :create { return Tally { own_bits, creations: 1 } }
  Tally { own_bits, edits: 1, last_position: change.position }
}

fn new_object_bits(schema: Schema, object: Object) -> Int {
  proved require object.fits(schema)
  claim result == new_object_code(schema, object).size

  kind_bits(schema) + codes.values_size(schema.fields_of(object.kind), none, object.values)
}

pub fn Tally.plus(self, other: Tally) -> Tally {
  claim result.total() == @total().plus(other.total())

  Tally {
    own_bits: @own_bits + other.own_bits,
    edits: @edits + other.edits,
    creations: @creations + other.creations,
    last_position: max(@last_position, other.last_position),
  }
}

// The size of the changes, with their counts.
pub fn Tally.bits(self) -> Int {
  claim result == @total().bits()

  @own_bits + @position_bits() + codes.natural_size(@edits) + codes.natural_size(@creations)
}

fn Tally.position_bits(self) -> Int {
  if @edits == 0 { return 0 }
  split = best_split(@edits, @last_position)
  split_bits + @edits * (split + 1) + (@last_position >> split)
}

// The size of the ticks and the checksum.
pub fn frame_bits(baseline_tick: Int, tick: Int) -> Int {
  skipped = tick - baseline_tick - 1
  codes.natural_size(baseline_tick) + codes.natural_size(skipped) + 8 * checksum_bytes
}

pub fn size_in_bytes(frame: Int, changes: Tally) -> Int { (frame + changes.bits() + 7) / 8 }
