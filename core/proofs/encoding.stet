// Ties what `select` claims of its candidates to the changes that `encode` sends.

part of snappack

spec fn sent_among(changes: [Change], left_out: [Reason?]) -> [Change] {
  claim every i, change in changes {
    if is_sent(left_out, i) { result.has(change) }
  }

  claim every sent in result {
    any i, change in changes { is_sent(left_out, i) and change == sent }
  }

  claim if in_id_order(changes) { in_id_order(result) }

  last = changes.last() else return []
  earlier = sent_among(changes[..changes.size - 1], left_out)
  if is_sent(left_out, changes.size - 1) { earlier + [last] } else { earlier }
}

// Whether `deferred` has the ids of just the changes that are left out, in order.
spec fn reports(deferred: [Deferred], changes: [Change], left_out: [Reason?]) -> Bool {
  is_in_order(deferred)
    and (every i, change in changes {
      is_listed(deferred, change.object.id) != is_sent(left_out, i)
    })
    and every each in deferred { has_change(changes, each.id) }
}

spec fn have_totals_of(candidates: [Candidate], baseline: Snapshot, changes: [Change]) -> Bool {
  candidates.size == changes.size
    and every i, change in changes { candidates[i].tally.total() == total_of(baseline, change) }
}

proof fn tallies_add_up(
  baseline: Snapshot,
  changes: [Change],
  candidates: [Candidate],
  left_out: [Reason?],
) {
  require have_totals_of(candidates, baseline, changes)
  decreases changes.size
  claim total_of_all(baseline, sent_among(changes, left_out)) == sent_total(candidates, left_out)

  last = changes.size - 1
  if last >= 0 {
    tallies_add_up(baseline, changes[..last], candidates[..last], left_out)
  }
}

proof fn everything_adds_up(baseline: Snapshot, changes: [Change], candidates: [Candidate]) {
  spec whole = total_of_all(baseline, changes)

  require have_totals_of(candidates, baseline, changes), changes.size <= 1 << 56

  claim whole == sent_total(candidates, nothing_left_out(changes.size)) and whole.is_countable()

  left_out = nothing_left_out(changes.size)
  tallies_add_up(baseline, changes, candidates, left_out)
  prove every n in 0..=changes.size { sent_among(changes[..n], left_out) == changes[..n] }
}
