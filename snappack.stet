// Encodes a game world as differences from the snapshot that a player last acknowledged.
//
// `Sender` is in core/sending.stet, and `Receiver` in core/receivers.stet. For a caller that keeps
// its own history, this file has `encode`, and core/packet_reading.stet has `header` and `decode`.

part core/sending, core/proofs/encoding, core/proofs/hiding, core/proofs/levels, core/proofs/sending

import ./core/acknowledgments {
  Acknowledgment, BadAcknowledgment, max_in_flight, max_tracked_empty,
}
import ./core/dependencies { Needs }
import ./core/packets {
  BadPacket, Header, SenderFrame, Tally, Total, decode, header, total_of, total_of_all,
}
import ./core/piles { Cuts, Newcomer }
import ./core/receivers
import ./core/schemas { BadWidth }
import ./core/seals
import ./core/selection { Candidate, Lead, Reason, Room, is_sent, nothing_left_out, sent_total }
import ./core/snapshots { BadWorld, Change, Snapshot, has_change, in_id_order }
import ./core/versions { Version, can_take, carries, changes_from, could_differ, could_hold }
import ./core/views { View }

pub type Receiver = receivers.Receiver

// How much an object matters to one player.
pub data Priority { id: Int, level: u16 }

// An object whose creation, update or removal was left out of a packet.
pub data Deferred {
  id: Int,
  // How many packets in a row have left it out, along the chain of baselines. Those that left
  // it out as `in_flight` don't count. It stops at the largest u32.
  packets_missed: u32,
  reason: Reason,
}

pub spec fn is_listed(deferred: [Deferred], id: Int) -> Bool {
  any each in deferred { each.id == id }
}

pub spec fn is_in_order(deferred: [Deferred]) -> Bool {
  every i in 1..deferred.size { deferred[i - 1].id < deferred[i].id }
}

pub data Encoded {
  packet: List<u8>,
  // The objects whose copy at the player could still differ from the world's, in order of id.
  deferred: List<Deferred>,
  // What the player will hold once the packet has arrived, after any that a sender has in flight.
  state: Snapshot,
}

pub type CannotEncode =
  | different_schemas
  | tick_not_later
  | waiting_out_of_order
  // Even a packet with no changes takes this many bytes.
  | budget_too_small(Int)

CannotEncode is Shown {
  fn text(self) -> Text {
    match self {
      :different_schemas => "the baseline and the world have different schemas"
      :tick_not_later => "the world's tick isn't later than the baseline's"
      :waiting_out_of_order => "the baseline's deferred objects aren't in order of id"
      :budget_too_small(needed) => "the budget is under the {needed} bytes of an empty packet"
    }
  }
}

// Packs the most urgent changes that fit in `budget` bytes.
//
// Keep the `state` and `deferred` that it returns, and pass them as `baseline` and `waiting` once
// the player has acknowledged their tick. That way a packet that's lost resets no delay.
//
// The priorities may be in any order, and if an id has several, the highest counts. An object that
// isn't listed has level 0, but a removal that isn't listed has the highest level in the list. An
// id that's in neither snapshot is ignored.
export fn encode(
  baseline: Snapshot,
  waiting: [Deferred],
  current: Snapshot,
  priorities: [Priority],
  budget: Int,
) -> Encoded fails CannotEncode {
  claim if succeeds { result.packet.size <= budget }
  claim if succeeds { result.state.tick() == current.tick() }

  // The packet names its baseline, and decodes against that to exactly the predicted state.
  claim if succeeds {
    header(result.packet) == Header { tick: current.tick(), baseline_tick: baseline.tick() }
  }

  claim if succeeds { decode(baseline, result.packet).snapshot == result.state }

  // Each object is wholly up to date, or else is wholly as it was and is reported as deferred.
  claim if succeeds {
    every id: Int {
      if is_listed(result.deferred, id) {
        result.state.find(id) == baseline.find(id) and baseline.find(id) != current.find(id)
      } else {
        result.state.find(id) == current.find(id)
      }
    }
  }

  // Nothing is deferred if a packet with every change would fit.
  claim if succeeds
      and packets.write(baseline, current.tick(), baseline.changes_to(current)) returns whole
      and whole.size <= budget {
    result.deferred.is_empty()
  }

  // What it returns is fit to pass to the next call.
  claim if succeeds {
    is_in_order(result.deferred) and result.state.schema == current.schema
  }

  // The changes that it chooses never leave a reference dangling.
  claim Snapshot.after never failed

  // However much has changed, a call that's well formed isn't refused.
  spec is_well_formed =
    baseline.schema == current.schema and current.tick() > baseline.tick() and is_in_order(waiting)
  claim if is_well_formed and budget >= 23 { succeeds }

  if baseline.schema != current.schema { fail :different_schemas }
  if current.tick() <= baseline.tick() { fail :tick_not_later }
  if not has_rising_ids(waiting) { fail :waiting_out_of_order }

  room = Room { frame_bits: packets.frame_bits(baseline.tick(), current.tick()), budget }
  empty_size = packets.size_in_bytes(room.frame_bits, Tally {})
  if budget < empty_size { fail :budget_too_small(empty_size) }

  changes = baseline.changes_to(current)
  levels = levels_of(changes, View.new(current), priorities)
  missed = packets_missed_by(changes, waiting)
  candidates = List.filled_by(changes.size, i => {
    Candidate {
      action: changes[i].action,
      tally: Tally.of(baseline, changes[i]),
      urgency: selection.urgency(levels[i], missed[i]),
      packets_missed: missed[i],
    }
  })

  needs = dependencies.needs(baseline, changes)
  lead = selection.lead_between(baseline.tick(), current.tick())
  left_out = selection.select(candidates, needs, room, lead)
  (sent, deferred) = divide(changes, left_out, missed)
  proof tallies_add_up(baseline, changes, candidates, left_out)
  proof everything_adds_up(baseline, changes, candidates)
  proof dependencies.needs_are_enough(baseline, current, changes, sent)

  // An object that's sent ends up as its change has it.
  proof snapshots.each_change_is_made(baseline, sent)

  packet = packets.write(baseline, current.tick(), sent)
  state = baseline.after(current.tick(), sent) catch _ { never }
  Encoded { packet, deferred, state }
}

fn has_rising_ids(deferred: [Deferred]) -> Bool {
  claim result == is_in_order(deferred)

  for i in 1..deferred.size {
    if deferred[i - 1].id >= deferred[i].id { return false }
  }

  true
}

// Returns the changes to send, and a report on each of the others.
fn divide(changes: [Change], left_out: [Reason?], missed: [u32]) -> (List<Change>, List<Deferred>) {
  proved require in_id_order(changes)
  claim result.0 == sent_among(changes, left_out) and reports(result.1, changes, left_out)
  claim if left_out == nothing_left_out(changes.size) { result.1.is_empty() }

  var sent = List<Change>(), deferred = List<Deferred>()
  for i, change in changes {
    if left_out[i] is some(reason) {
      packets_missed = delay_after(missed[i], reason)
      deferred.push(Deferred { id: change.object.id, packets_missed, reason })
    } else {
      sent.push(change)
    }
  }

  (sent, deferred)
}

// Returns the priority of each change. The changes have to be all of those that are open.
fn levels_of(changes: [Change], current: View, priorities: [Priority]) -> List<u16> {
  proved require in_id_order(changes)
  claim result.size == changes.size and every i, change in changes {
    is_level_of(change, priorities, highest_level(changes, current, priorities), result[i])
  }

  highest = highest_level(changes, current, priorities)
  var listed = copy priorities
  listed.sort_by_int(priority => priority.id)

  var next = 0
  changes.map(change => {
    var level: u16? = none
    while next < listed.size and listed[next].id <= change.object.id {
      invariant every passed in listed[..next] { passed.id <= change.object.id }
      invariant is_highest_for(change.object.id, listed[..next], level)

      if listed[next].id == change.object.id { level = max(level else 0, listed[next].level) }
      next += 1
    }

    prove is_highest_for(change.object.id, priorities, level)
    level else if change.action == :remove { highest } else { 0 }
  })
}

// An id that's neither visible nor being removed doesn't count, or its level would show in packets.
fn highest_level(changes: [Change], current: View, priorities: [Priority]) -> u16 {
  proved require in_id_order(changes)
  claim every each in priorities {
    each.level <= result or not counts(changes, current, each.id)
  }

  claim result == 0
    or any each in priorities { each.level == result and counts(changes, current, each.id) }

  var highest = u16(0)
  for priority in priorities {
    Priority { id, level } = priority
    if level <= highest { continue }
    if current.find(id) is not none or snapshots.find_change(changes, id) is not none {
      highest = level
    }
  }

  highest
}

// Returns how many packets have left out each change. Both lists are in order of id.
fn packets_missed_by(changes: [Change], waiting: [Deferred]) -> List<u32> {
  var next = 0
  changes.map(change => next_delay(waiting, edit next, change.object.id))
}

// Returns an object's delay. The search starts at `next` and moves it on, so ask in order of id.
inline fn next_delay(waiting: [Deferred], edit next: Int, id: Int) -> u32 {
  while next < waiting.size and waiting[next].id < id { next += 1 }
  if next < waiting.size and waiting[next].id == id { waiting[next].packets_missed } else { 0 }
}

// Returns a delay once another packet has left the object out.
fn delay_after(packets_missed: u32, reason: Reason) -> u32 {
  if reason == :in_flight { packets_missed } else { packets_missed.saturating_add(1) }
}

// The message for each failure, since C can't show one by itself.
export fn describe_bad_width(failure: BadWidth) -> Text { "{failure}" }
export fn describe_bad_world(failure: BadWorld) -> Text { "{failure}" }
export fn describe_cannot_encode(failure: CannotEncode) -> Text { "{failure}" }
export fn describe_bad_packet(failure: BadPacket) -> Text { "{failure}" }
export fn describe_cannot_send(failure: CannotSend) -> Text { "{failure}" }
export fn describe_bad_acknowledgment(failure: BadAcknowledgment) -> Text { "{failure}" }
