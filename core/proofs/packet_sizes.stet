// Shows that leaving changes out never makes a packet larger.

part of packets

// Whether the counts fit in a Size, as any tally's do.
pub spec fn Total.is_countable(self) -> Bool { @edits <= 1 << 56 and @creations <= 1 << 56 }

pub spec fn Total.is_within(self, whole: Total) -> Bool {
  @own_bits <= whole.own_bits
    and @edits <= whole.edits
    and @creations <= whole.creations
    and @last_position <= whole.last_position
}

pub proof fn a_part_is_no_larger(some_changes: Total, whole: Total, frame: Int) {
  require some_changes.is_within(whole), whole.is_countable()
  claim some_changes.size_in_bytes(frame) <= whole.size_in_bytes(frame)

  codes.natural_size_grows(some_changes.edits, whole.edits)
  codes.natural_size_grows(some_changes.creations, whole.creations)
  split = exact_split(whole.edits, whole.last_position)
  no_split_is_better(some_changes.edits, some_changes.last_position, split)
  prove positions_size(some_changes.edits, some_changes.last_position, split)
    <= positions_size(whole.edits, whole.last_position, split)
}

// Each step toward the best split makes the positions no larger.
proof fn no_split_is_better(count: Size, last_position: Size, split: Split) {
  spec best = best_split(count, last_position)

  decreases max(split - best, best - split)

  claim positions_size(count, last_position, best) <= positions_size(count, last_position, split)

  if split < best {
    no_split_is_better(count, last_position, split + 1)
    prove last_position >= (2 * count + 1) * (1 << split)
    prove last_position >> (split + 1) == (last_position >> split) / 2
  } else if split > best {
    no_split_is_better(count, last_position, split - 1)
    prove last_position >> (split - 1) <= 2 * count
  }
}
