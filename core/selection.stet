// Chooses which changes go in a packet, and which wait.

import graph { Components, Graph }
import ./packets { Tally }

pub data Candidate { tally: Tally, urgency: Int, packets_missed: u32 }

// Why a change was left out of a packet.
pub type Reason =
  // There was no room left for it, with all that it needs. It will go in a later packet, unless it
  // needs more than a packet's worth and those needs keep being replaced.
  | no_room
  // It wouldn't fit even in an empty packet, together with any changes that are in a cycle of
  // references with it. Only a larger budget helps.
  | too_large
  // It needs a change that's too large.
  | blocked

// The space in a packet.
pub data Room { frame_bits: Int, budget: Int }

pub fn Room.holds(self, tally: Tally) -> Bool {
  packets.size_in_bytes(@frame_bits, tally) <= @budget
}

// Both factors are at least 1, so any object that waits long enough overtakes any that doesn't.
pub fn urgency(priority: u16, packets_missed: u32) -> Int {
  (Int(priority) + 1) * (Int(packets_missed) + 1)
}

pub proof fn priority_and_delay_both_count(priority: u16, higher: u16, missed: u32, longer: u32) {
  claim if higher > priority { urgency(higher, missed) > urgency(priority, missed) }
  claim if longer > missed { urgency(priority, longer) > urgency(priority, missed) }
  claim if missed > higher { urgency(priority, missed) > urgency(higher, 0) }
}

// Which change a packet takes first, of those that fit with all that they need.
pub type Lead = most_urgent | longest_waiting

const ticks_per_period = 128

// Urgency alone can starve a change in a world that keeps growing, since a queue at a higher level
// ages along with it. So the longest wait leads once in each period. Every chain of baselines has
// to cross into the next period, whichever packets are lost.
pub fn lead_between(baseline_tick: Int, tick: Int) -> Lead {
  is_same_period = baseline_tick / ticks_per_period == tick / ticks_per_period
  if is_same_period { :most_urgent } else { :longest_waiting }
}

// Changes that all need each other, and so travel together. Most groups have just one.
data Group {
  tally: Tally = Tally {},
  // The longest delay of its members.
  packets_missed: u32 = 0,
  rank: Rank = Rank {},
  is_packed: Bool = false,
  left_out: Reason? = none,
}

// A group's place in the order. It comes from one change, which is a member or else needs the
// group.
data Rank { urgency: Int = 0, packets_missed: u32 = 0, is_lent: Bool = false }

// A lender sorts before its needs, so that they don't go without it when all could go together.
fn Rank.sort_key(self) -> Int { -2 * @urgency + Int(@is_lent) }

// Takes the other rank if it's more urgent. If they tie, the group holds both, so it has the
// earlier turn of the two, and lends as far as either would.
fn Rank.raise(edit self, other: Rank) {
  if other.urgency > @urgency {
    self = other
  } else if other.urgency == @urgency {
    @packets_missed = min(@packets_missed, other.packets_missed)
    @is_lent = @is_lent and other.is_lent
  }
}

// Returns why each candidate is left out, or none if it's sent. Groups are tried most urgent first,
// each with all that it needs, and one that doesn't fit leaves its room to smaller ones.
pub fn select(candidates: [Candidate], needs: Graph, room: Room, lead: Lead) -> List<Reason?> {
  require needs.node_count == candidates.size

  // A group's number is higher than those of the groups that it needs.
  cycles = needs.strongly_connected_components()
  group_needs = between_groups(needs, cycles)
  var groups = List.filled(cycles.count, Group {})
  for node, candidate in candidates {
    edit group = groups[cycles.labels[node]]
    group.tally = group.tally.plus(candidate.tally)
    group.packets_missed = max(group.packets_missed, candidate.packets_missed)
    group.rank.raise(Rank { urgency: candidate.urgency, packets_missed: candidate.packets_missed })
  }

  leave_out_impossible(edit groups, group_needs, room)
  lend_urgency(edit groups, group_needs)
  fill(edit groups, group_needs, room, lead)
  cycles.labels.map(label => groups[label].left_out)
}

fn between_groups(needs: Graph, cycles: Components) -> Graph {
  Graph.filled_by(cycles.count, (edit edges, group) => {
    for member in cycles.members(group) {
      for needed in needs.successors(member) {
        if cycles.labels[needed] != group { edges.add(cycles.labels[needed]) }
      }
    }
  })
}

fn leave_out_impossible(edit groups: [Group], needs: Graph, room: Room) {
  for i in 0..groups.size {
    if not room.holds(groups[i].tally) {
      groups[i].left_out = :too_large
    } else if needs.successors(i).any(needed => groups[needed].left_out is not none) {
      groups[i].left_out = :blocked
    }
  }
}

// Makes each group as urgent as any that needs it, which hurries needs that take several packets.
//
// A change that never goes grows more urgent forever, and its needs mustn't crowd out everything
// else. So one that's impossible lends nothing, and a loan only reaches needs that have waited half
// as long as the lender. Needs that stay the same come to that, and those that are replaced don't.
fn lend_urgency(edit groups: [Group], needs: Graph) {
  for i in reverse 0..groups.size {
    if groups[i].left_out is not none { continue }
    loan = Rank { ..groups[i].rank, is_lent: true }
    for needed in needs.successors(i) {
      edit group = groups[needed]
      has_lasted = 2 * Int(group.packets_missed) >= loan.packets_missed
      if has_lasted { group.rank.raise(loan) }
    }
  }
}

fn fill(edit groups: [Group], needs: Graph, room: Room, lead: Lead) {
  var order = List.filled_by(groups.size, i => i)
  order.sort_by_int(i => groups[i].rank.sort_key())

  var packer = Packer { room }
  if lead == :longest_waiting {
    var by_delay = copy order
    by_delay.sort_by_int(i => -Int(groups[i].packets_missed))
    for i in by_delay {
      packer.offer(edit groups, needs, i)
      if groups[i].is_packed { break }
    }
  }

  for i in order { packer.offer(edit groups, needs, i) }
}

// A packet that's being filled. The lists belong to one offer, and are here to reuse their memory.
data Packer {
  room: Room,
  packed: Tally = Tally {},
  // Each of these groups needs the next.
  path: List<Visit> = [],
  added: List<Int> = [],
}

// The tally is of the group, and of what has been added for its needs so far.
data Visit { group: Int, tally: Tally, needs_seen: Size = 0 }

// Packs a group together with all that it needs, or else packs nothing and leaves it out.
fn Packer.offer(edit self, edit groups: [Group], needs: Graph, offered: Int) {
  if groups[offered].is_packed or groups[offered].left_out is not none { return }

  // Most offers are to a packet that's already full.
  if not @room.holds(@packed.plus(groups[offered].tally)) {
    groups[offered].left_out = :no_room
    return
  }

  @added.clear()
  @add(edit groups, offered)
  while @path.pop() is some(visit) {
    total = @packed.plus(visit.tally)
    if groups[visit.group].left_out is not none or not @room.holds(total) {
      // The whole path needs this group. Leaving it all out now saves searching a chain again from
      // each of its links.
      groups[visit.group].left_out = :no_room
      while @path.pop() is some(earlier) { groups[earlier.group].left_out = :no_room }
      for group in @added { groups[group].is_packed = false }
    } else if needs.successors(visit.group).get(visit.needs_seen) is some(needed) {
      @path.push(Visit { ..visit, needs_seen: visit.needs_seen + 1 })
      if not groups[needed].is_packed { @add(edit groups, needed) }
    } else if edit @path.last() is some(earlier) {
      earlier.tally = earlier.tally.plus(visit.tally)
    } else {
      @packed = total
    }
  }
}

fn Packer.add(edit self, edit groups: [Group], group: Int) {
  groups[group].is_packed = true
  @added.push(group)
  @path.push(Visit { group, tally: groups[group].tally })
}
