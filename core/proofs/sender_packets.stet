// Ties the bits of a sender's packet to its tally, and to what's read back.

part of packets

spec fn withdrawals_among(baseline: Snapshot, changes: [Change]) -> [Change] {
  changes.filter(change => baseline.is_withdrawal(change))
}

spec fn others_among(baseline: Snapshot, changes: [Change]) -> [Change] {
  changes.filter(change => not baseline.is_withdrawal(change))
}

spec fn withdrawal_bits(withdrawals: [Change]) -> Int {
  claim result >= 0

  withdrawals.sum(change => 1 + natural_code(change.object.id).size)
}

proof fn withdrawals_add_their_bits(baseline: Snapshot, changes: [Change]) {
  spec own_bits = withdrawal_bits(withdrawals_among(baseline, changes))

  decreases changes.size

  claim total_of_all(baseline, changes)
    == total_of_all(baseline, others_among(baseline, changes)).plus(Total { own_bits })

  if changes.last() is some(last) {
    earlier = changes[..changes.size - 1]
    withdrawals_add_their_bits(baseline, earlier)
    if not baseline.is_withdrawal(last) {
      prove withdrawals_among(baseline, changes) == withdrawals_among(baseline, earlier)
        and others_among(baseline, changes) == others_among(baseline, earlier) + [last]
    }
  }
}

spec fn as_written(changes: [Change]) -> [Change] {
  edits_among(changes) + creations_among(changes)
}

spec fn line_up(versions: [Version], tick: Int, changes: [Change]) -> Bool {
  versions.size == changes.size
    and every i in 0..changes.size { versions[i].is_of(tick, changes[i]) }
}

proof fn both_parts_cover(
  baseline: Snapshot,
  sent: [Change],
  tick: Int,
  withdrawn: [Version],
  others: [Version],
) {
  require withdraw(withdrawn, tick, withdrawals_among(baseline, sent))
  require line_up(others, tick, as_written(others_among(baseline, sent)))
  claim are_versions_of(withdrawn + others, tick, sent)

  prove line_up(withdrawn, tick, withdrawals_among(baseline, sent))
  prove are_versions_of(others, tick, as_written(others_among(baseline, sent)))
  prove are_versions_of(others, tick, others_among(baseline, sent))
}
