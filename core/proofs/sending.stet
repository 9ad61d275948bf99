// The lemmas that `Sender.pack` and `Sender.choose` rest on, and the terms for claims about two
// calls.

part of snappack

// A sender sends what `select` chose, or else nothing while it has too many packets in flight.
proof fn just_the_selected_are_sent(
  baseline: Snapshot,
  changes: [Change],
  candidates: [Candidate],
  selected: [Reason?],
  left_out: [Reason?],
  is_full: Bool,
) {
  spec sent = sent_among(changes, left_out)

  require in_id_order(changes), have_totals_of(candidates, baseline, changes)
  require every i in 0..changes.size {
    is_sent(left_out, i) == (is_sent(selected, i) and not is_full)
  }

  claim if is_full {
    sent.size == 0
  } else {
    total_of_all(baseline, sent) == sent_total(candidates, selected)
  }

  claim every i, change in changes {
    has_change(sent, change.object.id) == (is_sent(selected, i) and not is_full)
  }

  // The two lists differ only in their reasons, so they send the same changes.
  if not is_full {
    tallies_add_up(baseline, changes, candidates, selected)
    same_changes_are_sent(changes, left_out, selected)
  }
}

proof fn same_changes_are_sent(changes: [Change], left_out: [Reason?], other: [Reason?]) {
  require every i in 0..changes.size { is_sent(left_out, i) == is_sent(other, i) }
  decreases changes.size
  claim sent_among(changes, left_out) == sent_among(changes, other)

  if changes.size > 0 {
    same_changes_are_sent(changes[..changes.size - 1], left_out, other)
  }
}

spec fn are_made_from(carried: [Version], tick: Int, sent: [Change]) -> Bool {
  carried.size == sent.size and every i, change in sent { carried[i].is_of(tick, change) }
}

// What a sender records is what it sent, and so is whatever is read from the packet.
proof fn versions_stand_for_changes(carried: [Version], tick: Int, sent: [Change]) {
  require are_made_from(carried, tick, sent)
  claim every id: Int { carries(carried, id) == has_change(sent, id) }
  claim every arrived: List<Version> {
    if packets.are_versions_of(arrived, tick, sent) { are_same_versions(arrived, carried) }
  }
}

proof fn no_loss_leaves_a_reference_dangling(
  baseline: Snapshot,
  in_flight: [Version],
  current: View,
  changes: [Change],
  sent: [Change],
  carried: [Version],
) {
  require baseline.schema == current.schema(),
    versions.are_open(baseline, in_flight, current, changes)
  require dependencies.has_all_needs(baseline, in_flight, changes, sent)
  require every id: Int { carries(carried, id) == has_change(sent, id) }
  require every change in sent {
    changes.has(change) and not current.is_blocked(baseline, in_flight, change.object.id)
  }

  claim every held: Snapshot {
    if could_hold(baseline, in_flight, held) { can_take(held, carried, current) }
  }

  prove every held: Snapshot {
    if could_hold(baseline, in_flight, held) { can_take(held, carried, current) }
  } by {
    dependencies.needs_cover_any_losses(baseline, in_flight, current, changes, sent, carried, held)
  }
}

// ---- For the claims that compare two calls ----

// A claim can't make a call that edits its argument.
fn after_sending(
  take sender: Sender,
  world: Snapshot,
  priorities: [Priority],
  budget: Int,
  hidden: [Int],
) -> (Sender, Encoded) {
  sent = sender.send_hiding(world, priorities, budget, hidden)
  (sender, sent)
}

// What `Sender.pack` requires.
spec fn can_pack(sender: Sender, view: View, room: Room) -> Bool {
  sender.baseline.schema == view.schema()
    and room.fits(Total {})
    and view.tick() > sender.baseline.tick()
    and room.frame_bits == packets.sender_frame_bits(sender.baseline.tick(), view.tick())
}
