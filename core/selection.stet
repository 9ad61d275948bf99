// Chooses which changes go in a packet, and which wait.

import graph { Components, Graph }
import ./packets { Tally }

pub data Candidate { tally: Tally, urgency: Int }

// Why a change was left out of a packet.
pub type Reason =
  // There was no room left for it, or for a change that it needs. It will go in a later packet.
  | no_room
  // It wouldn't fit even in an empty packet, together with any changes that are in a cycle of
  // references with it. Only a larger budget helps.
  | too_large
  // It needs a change that's too large.
  | blocked

// The space in a packet.
pub data Room { frame_bits: Int, budget: Int }

pub fn Room.holds(self, tally: Tally) -> Bool {
  packets.size_in_bytes(@frame_bits, tally) <= @budget
}

// Both factors are at least 1, so any object that waits long enough overtakes any that doesn't.
pub fn urgency(priority: u16, packets_missed: u32) -> Int {
  (Int(priority) + 1) * (Int(packets_missed) + 1)
}

pub proof fn priority_and_delay_both_count(priority: u16, higher: u16, missed: u32, longer: u32) {
  claim if higher > priority { urgency(higher, missed) > urgency(priority, missed) }
  claim if longer > missed { urgency(priority, longer) > urgency(priority, missed) }
  claim if missed > higher { urgency(priority, missed) > urgency(higher, 0) }
}

// Changes that all need each other, and so travel together. Most groups have just one.
data Group { tally: Tally = Tally {}, urgency: Int = 0, left_out: Reason? = none }

// Returns why each candidate is left out, or none if it's sent. Groups are tried once each, most
// urgent first, and one that doesn't fit leaves its room to smaller ones.
pub fn select(candidates: [Candidate], needs: Graph, room: Room) -> List<Reason?> {
  require needs.node_count == candidates.size

  // A group's number is higher than those of the groups that it needs.
  cycles = needs.strongly_connected_components()
  group_needs = between_groups(needs, cycles)
  var groups = List.filled(cycles.count, Group {})
  for node, candidate in candidates {
    edit group = groups[cycles.labels[node]]
    group.tally = group.tally.plus(candidate.tally)
    group.urgency = max(group.urgency, candidate.urgency)
  }

  leave_out_impossible(edit groups, group_needs, room)
  lend_urgency(edit groups, group_needs)
  fill(edit groups, group_needs, room)
  cycles.labels.map(label => groups[label].left_out)
}

fn between_groups(needs: Graph, cycles: Components) -> Graph {
  Graph.filled_by(cycles.count, (edit edges, group) => {
    for member in cycles.members(group) {
      for needed in needs.successors(member) {
        if cycles.labels[needed] != group { edges.add(cycles.labels[needed]) }
      }
    }
  })
}

fn leave_out_impossible(edit groups: [Group], needs: Graph, room: Room) {
  for i in 0..groups.size {
    if not room.holds(groups[i].tally) {
      groups[i].left_out = :too_large
    } else if needs_one_left_out(groups, needs, i) {
      groups[i].left_out = :blocked
    }
  }
}

// Makes each group as urgent as any that needs it. One that can't be sent lends nothing, since its
// urgency grows forever, and its needs would then crowd out everything else.
fn lend_urgency(edit groups: [Group], needs: Graph) {
  for i in reverse 0..groups.size {
    if groups[i].left_out is not none { continue }
    for needed in needs.successors(i) {
      groups[needed].urgency = max(groups[needed].urgency, groups[i].urgency)
    }
  }
}

fn fill(edit groups: [Group], needs: Graph, room: Room) {
  // The sort is stable, so a group comes after those that it needs even when they tie.
  var order = List.filled_by(groups.size, i => i)
  order.sort_by_int(i => -groups[i].urgency)

  var sent = Tally {}
  for i in order {
    if groups[i].left_out is not none { continue }
    with_group = sent.plus(groups[i].tally)
    if room.holds(with_group) and not needs_one_left_out(groups, needs, i) {
      sent = with_group
    } else {
      groups[i].left_out = :no_room
    }
  }
}

fn needs_one_left_out(groups: [Group], needs: Graph, group: Size) -> Bool {
  needs.successors(group).any(needed => groups[needed].left_out is not none)
}
