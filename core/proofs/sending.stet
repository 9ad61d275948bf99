// Ties what `select` claims of its candidates to the changes that a sender sends.

part of snappack

proof fn sender_tallies_add_up(
  baseline: Snapshot,
  changes: [Change],
  candidates: [Candidate],
  left_out: [Reason?],
) {
  require candidates.size == changes.size
  require every i, change in changes {
    candidates[i].tally.total() == packets.sender_total_of(baseline, change)
  }

  decreases changes.size
  claim packets.sender_total(baseline, sent_among(changes, left_out))
    == sent_total(candidates, left_out)

  last = changes.size - 1
  if last >= 0 {
    sender_tallies_add_up(baseline, changes[..last], candidates[..last], left_out)
  }
}

proof fn same_changes_are_sent(changes: [Change], left_out: [Reason?], other: [Reason?]) {
  require every i in 0..changes.size { is_sent(left_out, i) == is_sent(other, i) }
  decreases changes.size
  claim sent_among(changes, left_out) == sent_among(changes, other)

  if changes.size > 0 {
    same_changes_are_sent(changes[..changes.size - 1], left_out, other)
  }
}
