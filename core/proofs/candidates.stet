// Says which level each candidate has, and ties what `select` claims of the candidates to the
// changes that are sent.

part of snappack

// ---- Levels ----

spec fn counts(changes: [Change], current: View, id: Int) -> Bool {
  current.get(id) is not none or has_change(changes, id)
}

// The level is none for an id that isn't listed.
spec fn is_highest_for(id: Int, priorities: [Priority], level: u16?) -> Bool {
  highest = level else return every each in priorities { each.id != id }
  priorities.has(Priority { id, level: highest })
    and every each in priorities { each.id != id or each.level <= highest }
}

spec fn is_level_of(change: Change, priorities: [Priority], highest: u16, level: u16) -> Bool {
  default = if change.action == :remove { highest } else { 0 }
  is_highest_for(change.object.id, priorities, level)
    or (is_highest_for(change.object.id, priorities, none) and level == default)
}

proof fn same_levels(
  changes: [Change],
  view: View,
  other: View,
  these: [Priority],
  those: [Priority],
) {
  require in_id_order(changes), view.looks_like(other)
  require every each: Priority {
    if counts(changes, view, each.id) { these.has(each) == those.has(each) }
  }

  claim if levels_of(changes, view, these) returns first
      and levels_of(changes, other, those) returns second {
    first == second
  }
}

// ---- What's sent ----

spec fn sent_among(changes: [Change], left_out: [Reason?]) -> [Change] {
  claim every i, change in changes {
    if is_sent(left_out, i) { result.has(change) }
  }

  claim every sent in result {
    any i, change in changes { is_sent(left_out, i) and change == sent }
  }

  claim if in_id_order(changes) { in_id_order(result) }

  last = changes.last() else return []
  earlier = sent_among(changes[..changes.size - 1], left_out)
  if is_sent(left_out, changes.size - 1) { earlier + [last] } else { earlier }
}

// Whether `deferred` has the ids of just the changes that are left out, in order.
spec fn reports(deferred: [Deferred], changes: [Change], left_out: [Reason?]) -> Bool {
  is_in_order(deferred)
    and (every i, change in changes {
      is_listed(deferred, change.object.id) != is_sent(left_out, i)
    })
    and every each in deferred { has_change(changes, each.id) }
}

spec fn have_totals_of(candidates: [Candidate], baseline: Snapshot, changes: [Change]) -> Bool {
  candidates.size == changes.size
    and every i, change in changes { candidates[i].tally.total() == total_of(baseline, change) }
}

proof fn tallies_add_up(
  baseline: Snapshot,
  changes: [Change],
  candidates: [Candidate],
  left_out: [Reason?],
) {
  require have_totals_of(candidates, baseline, changes)
  decreases changes.size
  claim total_of_all(baseline, sent_among(changes, left_out)) == sent_total(candidates, left_out)

  last = changes.size - 1
  if last >= 0 {
    tallies_add_up(baseline, changes[..last], candidates[..last], left_out)
  }
}

proof fn everything_adds_up(baseline: Snapshot, changes: [Change], candidates: [Candidate]) {
  spec whole = total_of_all(baseline, changes)

  require have_totals_of(candidates, baseline, changes), changes.size <= 1 << 56

  claim whole == sent_total(candidates, nothing_left_out(changes.size)) and whole.is_countable()

  left_out = nothing_left_out(changes.size)
  tallies_add_up(baseline, changes, candidates, left_out)
  prove every n in 0..=changes.size { sent_among(changes[..n], left_out) == changes[..n] }
}
