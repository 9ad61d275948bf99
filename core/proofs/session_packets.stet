// Ties the bits of a sender's packet to its tally.

part of packets

pub spec fn session_total_of(baseline: Snapshot, change: Change) -> Total {
  if not baseline.is_withdrawal(change) { return total_of(baseline, change) }
  Total { own_bits: 1 + natural_code(change.object.id).size }
}

pub spec fn session_total(baseline: Snapshot, changes: [Change]) -> Total {
  claim result.edits + result.creations <= changes.size

  last = changes.last() else return Total {}
  session_total(baseline, changes[..changes.size - 1]).plus(session_total_of(baseline, last))
}

spec fn withdrawals_among(baseline: Snapshot, changes: [Change]) -> [Change] {
  changes.filter(change => baseline.is_withdrawal(change))
}

spec fn others_among(baseline: Snapshot, changes: [Change]) -> [Change] {
  changes.filter(change => not baseline.is_withdrawal(change))
}

spec fn withdrawal_bits(withdrawals: [Change]) -> Int {
  claim result >= 0

  withdrawals.sum(change => 1 + natural_code(change.object.id).size)
}

proof fn session_total_has_parts(baseline: Snapshot, changes: [Change]) {
  spec own_bits = withdrawal_bits(withdrawals_among(baseline, changes))

  decreases changes.size

  claim session_total(baseline, changes)
    == total_of_all(baseline, others_among(baseline, changes)).plus(Total { own_bits })

  if changes.last() is some(last) {
    earlier = changes[..changes.size - 1]
    session_total_has_parts(baseline, earlier)
    prove changes == earlier + [last]
    if baseline.is_withdrawal(last) {
      prove withdrawals_among(baseline, changes) == withdrawals_among(baseline, earlier) + [last]
        and others_among(baseline, changes) == others_among(baseline, earlier)
    } else {
      prove withdrawals_among(baseline, changes) == withdrawals_among(baseline, earlier)
        and others_among(baseline, changes) == others_among(baseline, earlier) + [last]
    }
  }
}
