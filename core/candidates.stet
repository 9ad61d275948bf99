// The steps on either side of `select`, which `encode` and a sender share. They turn changes into
// its candidates, and its answer into what's sent and what's deferred.

part of snappack

// `waiting` is what the packet before this one deferred.
fn candidates_for(
  baseline: Snapshot,
  changes: [Change],
  levels: [u16],
  waiting: [Deferred],
) -> List<Candidate> {
  proved require every change in changes { baseline.admits_from_sender(change) }
  claim have_totals_of(result, baseline, changes)
  claim every candidate in result { not candidate.is_blocked }

  var delays = Delays { waiting }
  List.filled_by(changes.size, i => {
    Delay { packets_missed, is_stuck } = delays.find(changes[i].object.id)
    Candidate {
      action: changes[i].action,
      tally: Tally.of(baseline, changes[i]),
      urgency: selection.urgency(levels[i], packets_missed),
      packets_missed,
      was_stuck: is_stuck,
    }
  })
}

// Returns the level of each change. The changes have to be all of those that are open.
fn levels_of(changes: [Change], current: View, priorities: [Priority]) -> List<u16> {
  proved require in_id_order(changes)
  claim result.size == changes.size and every i, change in changes {
    is_level_of(change, priorities, highest_level(changes, current, priorities), result[i])
  }

  highest = highest_level(changes, current, priorities)
  var listed = copy priorities
  listed.sort_by_int(priority => priority.id)

  var next = 0
  changes.map(change => {
    var level: u16? = none
    while next < listed.size and listed[next].id <= change.object.id {
      invariant every passed in listed[..next] { passed.id <= change.object.id }
      invariant is_highest_for(change.object.id, listed[..next], level)

      if listed[next].id == change.object.id { level = max(level else 0, listed[next].level) }
      next += 1
    }

    prove is_highest_for(change.object.id, priorities, level)
    level else if change.action == :remove { highest } else { 0 }
  })
}

// An id that's neither visible nor being removed doesn't count, or its level would show in packets.
fn highest_level(changes: [Change], current: View, priorities: [Priority]) -> u16 {
  proved require in_id_order(changes)
  claim every each in priorities {
    each.level <= result or not counts(changes, current, each.id)
  }

  claim result == 0
    or any each in priorities { each.level == result and counts(changes, current, each.id) }

  var highest = u16(0)
  for priority in priorities {
    Priority { id, level } = priority
    if level <= highest { continue }
    if current.find(id) is not none or snapshots.find_change(changes, id) is not none {
      highest = level
    }
  }

  highest
}

// Returns the changes to send, and a report on each of the others.
fn divide(
  changes: [Change],
  candidates: [Candidate],
  left_out: [Reason?],
) -> (List<Change>, List<Deferred>) {
  from changes
  proved require in_id_order(changes)
  claim result.0 == sent_among(changes, left_out) and reports(result.1, changes, left_out)
  claim if left_out == nothing_left_out(changes.size) { result.1.is_empty() }

  var sent = List<Change>(), deferred = List<Deferred>()
  for i, change in changes {
    if left_out[i] is some(reason) {
      packets_missed = delay_after(candidates[i].packets_missed, reason)
      deferred.push(Deferred { id: change.object.id, packets_missed, reason })
    } else {
      sent.push(change)
    }
  }

  (sent, deferred)
}
