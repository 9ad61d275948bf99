// Ties what `select` claims of its candidates to the changes that a sender sends.

part of snappack

proof fn same_changes_are_sent(changes: [Change], left_out: [Reason?], other: [Reason?]) {
  require every i in 0..changes.size { is_sent(left_out, i) == is_sent(other, i) }
  decreases changes.size
  claim sent_among(changes, left_out) == sent_among(changes, other)

  if changes.size > 0 {
    same_changes_are_sent(changes[..changes.size - 1], left_out, other)
  }
}
