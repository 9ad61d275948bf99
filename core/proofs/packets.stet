// The lemmas that tie a packet's bits to its tally, and to what's read back.

part of packets

proof fn changes_divide(baseline: Snapshot, changes: [Change]) {
  require can_send(baseline, changes)
  claim are_edits(baseline, edits_among(changes))
  claim are_creations(baseline, creations_among(changes))
}

spec fn low_part(position: Size, split: Split) -> Int {
  opaque

  claim 0 <= result < 1 << split and position == ((position >> split) << split) + result

  position % (1 << split)
}

proof fn position_has_two_parts(position: Size, previous: Size, split: Split) {
  claim position_code(position, previous, split)
    == unary((position >> split) - (previous >> split)) + binary(low_part(position, split), split)

  pow2_is_shift(split)
  bit_streams.high_bits_are_ignored(position, split)
}

spec fn own_bits_of(baseline: Snapshot, changes: [Change]) -> Int {
  changes.sum(change => change_code(baseline, change).size)
}

proof fn size_of_creations(baseline: Snapshot, creations: [Change], i: Int) {
  require 0 <= i <= creations.size
  decreases creations.size - i
  claim creations_from(baseline, creations, i).size == own_bits_of(baseline, creations[i..])

  if i < creations.size { size_of_creations(baseline, creations, i + 1) }
}

// The unary parts add up to the last position's high bits.
proof fn size_of_edits(baseline: Snapshot, edits: [Change], split: Split, i: Int) {
  require 0 <= i <= edits.size, are_edits(baseline, edits)
  decreases edits.size - i
  claim edits_from(baseline, edits, split, i).size
    == own_bits_of(baseline, edits[i..])
      + (edits.size - i) * (split + 1)
      + (position_before(edits, edits.size) >> split)
      - (position_before(edits, i) >> split)

  if i < edits.size {
    size_of_edits(baseline, edits, split, i + 1)
    size_of_position(edits[i].position, position_before(edits, i), split)
  }
}

proof fn size_of_position(position: Size, previous: Size, split: Split) {
  require previous <= position
  claim position_code(position, previous, split).size
    == split + 1 + (position >> split) - (previous >> split)
}

proof fn total_has_parts(baseline: Snapshot, changes: [Change]) {
  spec (total, edits) = (total_of_all(baseline, changes), edits_among(changes))

  require can_send(baseline, changes)
  decreases changes.size

  claim total.edits == edits.size and total.creations == creations_among(changes).size
  claim total.own_bits
    == own_bits_of(baseline, edits) + own_bits_of(baseline, creations_among(changes))
  claim total.last_position == position_before(edits, edits.size)

  if changes.last() is some(last) {
    earlier = changes[..changes.size - 1]
    total_has_parts(baseline, earlier)
    changes_divide(baseline, changes)
    prove changes == earlier + [last]
    if last.action == :create {
      prove edits == edits_among(earlier)
        and creations_among(changes) == creations_among(earlier) + [last]
    } else {
      prove edits == edits_among(earlier) + [last]
        and creations_among(changes) == creations_among(earlier)
    }
  }
}

proof fn total_gives_size(baseline: Snapshot, changes: [Change]) {
  require can_send(baseline, changes)
  claim changes_code(baseline, changes).size == total_of_all(baseline, changes).bits()

  changes_divide(baseline, changes)
  total_has_parts(baseline, changes)
  size_of_edits(baseline, edits_among(changes), split_of(edits_among(changes)), 0)
  size_of_creations(baseline, creations_among(changes), 0)
}
