// Encodes a game world as differences from the snapshot that a player last acknowledged.
//
// `Sender` is in core/sending.stet, and `Receiver` in core/receivers.stet. For a caller that keeps
// its own history, this file has `encode`, and core/packet_reading.stet has `header` and `decode`.

part core/candidates, core/delays, core/sending
part core/proofs/candidates, core/proofs/hiding, core/proofs/levels, core/proofs/sending

import ./core/acknowledgments {
  Acknowledgment, BadAcknowledgment, max_in_flight, max_tracked_empty,
}
import ./core/dependencies { Needs }
import ./core/packets {
  BadPacket, Header, SenderFrame, Tally, Total, decode, header, total_of, total_of_all,
}
import ./core/piles { Cuts, Newcomer }
import ./core/receivers
import ./core/schemas { BadWidth }
import ./core/seals
import ./core/selection { Candidate, Lead, Reason, Room, is_sent, nothing_left_out, sent_total }
import ./core/snapshots { BadWorld, Change, Snapshot, has_change, in_id_order }
import ./core/versions { Version, can_take, carries, changes_from, could_differ, could_hold }
import ./core/views { View }

pub type Receiver = receivers.Receiver

// How much an object matters to one player.
pub data Priority { id: Int, level: u16 }

// An object whose creation, update or removal was left out of a packet.
pub data Deferred {
  id: Int,
  // How many packets in a row have left it out, along the chain of baselines. Those that left
  // it out as `in_flight` don't count. It stops at the largest u32.
  packets_missed: u32,
  reason: Reason,
}

pub spec fn is_listed(deferred: [Deferred], id: Int) -> Bool {
  any each in deferred { each.id == id }
}

pub spec fn is_in_order(deferred: [Deferred]) -> Bool {
  every i in 1..deferred.size { deferred[i - 1].id < deferred[i].id }
}

pub data Encoded {
  packet: List<u8>,
  // The objects whose copy at the player could still differ from the world's, in order of id.
  deferred: List<Deferred>,
  // What the player will hold once the packet has arrived, after any that a sender has in flight.
  state: Snapshot,
}

pub type CannotEncode =
  | different_schemas
  | tick_not_later
  | waiting_out_of_order
  // Even a packet with no changes takes this many bytes.
  | budget_too_small(Int)

CannotEncode is Shown {
  fn text(self) -> Text {
    match self {
      :different_schemas => "the baseline and the world have different schemas"
      :tick_not_later => "the world's tick isn't later than the baseline's"
      :waiting_out_of_order => "the baseline's deferred objects aren't in order of id"
      :budget_too_small(needed) => "the budget is under the {needed} bytes of an empty packet"
    }
  }
}

// Packs the most urgent changes that fit in `budget` bytes.
//
// Keep the `state` and `deferred` that it returns, and pass them as `baseline` and `waiting` once
// the player has acknowledged their tick. That way a packet that's lost resets no delay.
//
// The priorities may be in any order, and if an id has several, the highest counts. An object that
// isn't listed has level 0, but a removal that isn't listed has the highest level in the list. An
// id that's in neither snapshot is ignored.
export fn encode(
  baseline: Snapshot,
  waiting: [Deferred],
  current: Snapshot,
  priorities: [Priority],
  budget: Int,
) -> Encoded fails CannotEncode {
  claim if succeeds { result.packet.size <= budget }
  claim if succeeds { result.state.tick() == current.tick() }

  // The packet names its baseline, and decodes against that to exactly the predicted state.
  claim if succeeds {
    header(result.packet) == Header { tick: current.tick(), baseline_tick: baseline.tick() }
  }

  claim if succeeds { decode(baseline, result.packet).snapshot == result.state }

  // Each object is wholly up to date, or else is wholly as it was and is reported as deferred.
  claim if succeeds {
    every id: Int {
      if is_listed(result.deferred, id) {
        result.state.find(id) == baseline.find(id) and baseline.find(id) != current.find(id)
      } else {
        result.state.find(id) == current.find(id)
      }
    }
  }

  // Nothing is deferred if a packet with every change would fit.
  claim if succeeds
      and packets.write(baseline, current.tick(), baseline.changes_to(current)) returns whole
      and whole.size <= budget {
    result.deferred.is_empty()
  }

  // What it returns is fit to pass to the next call.
  claim if succeeds {
    is_in_order(result.deferred) and result.state.schema == current.schema
  }

  // The changes that it chooses never leave a reference dangling.
  claim Snapshot.after never failed

  // However much has changed, a call that's well formed isn't refused.
  spec is_well_formed =
    baseline.schema == current.schema and current.tick() > baseline.tick() and is_in_order(waiting)
  claim if is_well_formed and budget >= 23 { succeeds }

  if baseline.schema != current.schema { fail :different_schemas }
  if current.tick() <= baseline.tick() { fail :tick_not_later }
  if not has_rising_ids(waiting) { fail :waiting_out_of_order }

  room = Room { frame_bits: packets.frame_bits(baseline.tick(), current.tick()), budget }
  empty_size = packets.size_in_bytes(room.frame_bits, Tally {})
  if budget < empty_size { fail :budget_too_small(empty_size) }

  changes = baseline.changes_to(current)
  levels = levels_of(changes, View.new(current), priorities)
  candidates = candidates_for(baseline, changes, levels, waiting)
  needs = dependencies.needs(baseline, changes)
  lead = selection.lead_between(baseline.tick(), current.tick())
  left_out = selection.select(candidates, needs, room, lead)
  (sent, deferred) = divide(changes, candidates, left_out)
  proof tallies_add_up(baseline, changes, candidates, left_out)
  proof everything_adds_up(baseline, changes, candidates)
  proof dependencies.needs_are_enough(baseline, current, changes, sent)

  // An object that's sent ends up as its change has it.
  proof snapshots.each_change_is_made(baseline, sent)

  packet = packets.write(baseline, current.tick(), sent)
  state = baseline.after(current.tick(), sent) catch _ { never }
  Encoded { packet, deferred, state }
}

// The message for each failure, since C can't show one by itself.
export fn describe_bad_width(failure: BadWidth) -> Text { "{failure}" }
export fn describe_bad_world(failure: BadWorld) -> Text { "{failure}" }
export fn describe_cannot_encode(failure: CannotEncode) -> Text { "{failure}" }
export fn describe_bad_packet(failure: BadPacket) -> Text { "{failure}" }
export fn describe_cannot_send(failure: CannotSend) -> Text { "{failure}" }
export fn describe_bad_acknowledgment(failure: BadAcknowledgment) -> Text { "{failure}" }
