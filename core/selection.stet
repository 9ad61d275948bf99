// Chooses which changes go in a packet, and which wait.
//
// This file gathers the changes into groups, and puts those in order. ranks.stet says how urgent
// each group is, late_removals.stet shares out a packet that has late removals, and packing.stet
// fits one group in with all that it needs.

part late_removals, packing, ranks, proofs/selection

import graph { Components, Graph }
import ./dependencies { Needs }
import ./packets { Tally, Total }
import ./snapshots { Action }

pub data Candidate {
  action: Action,
  tally: Tally,
  urgency: Int,
  packets_missed: u32,
  // Whether the packet before left it out as `too_large` or `blocked`.
  was_stuck: Bool = false,
  // Whether the player will have this change anyway, if everything in flight arrives.
  is_repeat: Bool = false,
  // Whether it has to wait, however much room there is.
  is_blocked: Bool = false,
}

// Why a change was left out of a packet.
pub type Reason =
  // There was no room left for it with all that it needs, or it's waiting for dead objects to
  // leave. It will go in a later packet, unless it needs more than a packet's worth and those needs
  // keep being replaced or added to.
  | no_room
  // It wouldn't fit even in an empty packet, together with any changes that are in a cycle of
  // references with it. Only a larger budget helps.
  | too_large
  // A reference to a hidden object holds it up, or it needs a change that's too large or blocked.
  | blocked
  // The player will have it if everything in flight arrives. Only a sender gives this reason.
  | in_flight

// The space in a packet.
pub data Room { frame_bits: Int, budget: Int }

pub spec fn Room.fits(self, total: Total) -> Bool {
  total.is_countable() and total.size_in_bytes(@frame_bits) <= @budget
}

pub fn Room.holds(self, tally: Tally) -> Bool {
  claim result == @fits(tally.total())

  packets.size_in_bytes(@frame_bits, tally) <= @budget
}

// This is more than any level and delay can give.
const urgency_limit = 1 << 49

// Both factors are at least 1, so any object that waits long enough overtakes any that doesn't.
pub fn urgency(priority: u16, packets_missed: u32) -> Int {
  claim result < urgency_limit

  (Int(priority) + 1) * (Int(packets_missed) + 1)
}

pub proof fn priority_and_delay_both_count(priority: u16, higher: u16, missed: u32, longer: u32) {
  claim if higher > priority { urgency(higher, missed) > urgency(priority, missed) }
  claim if longer > missed { urgency(priority, longer) > urgency(priority, missed) }
  claim if missed > higher { urgency(priority, missed) > urgency(higher, 0) }
}

// Which change a packet takes first, of those that fit with all that they need.
pub type Lead = most_urgent | longest_waiting

const ticks_per_period = 128

// Urgency alone can starve a change in a world that keeps growing, since a queue at a higher level
// ages along with it. So the longest wait leads once in each period. Every chain of baselines has
// to cross into the next period, whichever packets are lost.
pub fn lead_between(baseline_tick: Int, tick: Int) -> Lead {
  is_same_period = baseline_tick / ticks_per_period == tick / ticks_per_period
  if is_same_period { :most_urgent } else { :longest_waiting }
}

// Changes that all need each other, and so travel together. Most groups have just one.
data Group {
  tally: Tally = Tally {},
  // The longest delay of its members.
  packets_missed: u32 = 0,
  has_late_removal: Bool = false,
  only_repeats: Bool = true,
  only_removals: Bool = true,
  only_updates: Bool = true,
  is_blocked: Bool = false,
  is_packed: Bool = false,
  left_out: Reason? = none,
}

fn Group.is_decided(self) -> Bool { @is_packed or @left_out is not none }

fn Group.hold_back(edit self) { @left_out = @left_out else Reason.no_room }

// Returns why each candidate is left out, or none if it's sent. Groups are tried most urgent first,
// each with all that it needs, and one that doesn't fit leaves its room to smaller ones. Those that
// are held back wait, unless everything fits.
pub fn select(
  candidates: [Candidate],
  needs: Needs,
  room: Room,
  lead: Lead,
  held_back: [Int] = [],
) -> List<Reason?> {
  require needs.all.node_count == candidates.size, needs.releases.node_count == candidates.size
  proved require room.fits(Total {})
  claim result.size == candidates.size

  // What's sent fits, and has all that it needs.
  claim room.fits(sent_total(candidates, result))
  claim every node in 0..result.size {
    every needed: u32 {
      if is_sent(result, node) and needs.all.has_edge(node, needed) { is_sent(result, needed) }
    }
  }

  claim every node, candidate in candidates { not (candidate.is_blocked and is_sent(result, node)) }

  // Nothing waits if everything fits, and nothing is blocked.
  claim if room.fits(sent_total(candidates, nothing_left_out(candidates.size)))
      and (every candidate in candidates { not candidate.is_blocked }) {
    result == nothing_left_out(candidates.size)
  }

  // A group's number is higher than those of the groups that it needs.
  cycles = needs.all.strongly_connected_components()
  group_needs = Needs {
    all: between_groups(needs.all, cycles),
    releases: between_groups(needs.releases, cycles),
  }

  var groups = groups_of(candidates, cycles)
  proof groups_add_up(candidates, cycles.labels, groups, room)
  leave_out_impossible(edit groups, group_needs.all, room)

  // This comes first, since a group that's held back still lends its urgency.
  ranks = Ranks.of(candidates, cycles.labels, groups, group_needs, room)
  if not room.holds(tally_of_all(groups)) {
    await_removals_in_flight(edit groups, group_needs.all, ranks.usual)
    hold_back_each(edit groups, held_back.map(node => cycles.labels[node]))
  }

  order = Order.new(groups, group_needs.all, ranks, lead)
  fill(edit groups, group_needs.all, room, order)

  left_out = cycles.labels.map(label => groups[label].left_out)
  prove packed_totals(groups) == packed_shares(candidates, cycles.labels, groups)
  proof shares_add_up(candidates, cycles.labels, groups, left_out)
  left_out
}

pub spec fn is_sent(left_out: [Reason?], i: Int) -> Bool {
  0 <= i < left_out.size and left_out[i] is none
}

pub spec fn nothing_left_out(count: Size) -> [Reason?] {
  range_list(0, count).map(_ => no_reason())
}

spec fn no_reason() -> Reason? { none }

pub spec fn sent_total(candidates: [Candidate], left_out: [Reason?]) -> Total {
  last = candidates.last() else return Total {}
  earlier = sent_total(candidates[..candidates.size - 1], left_out)
  if is_sent(left_out, candidates.size - 1) { earlier.plus(last.tally.total()) } else { earlier }
}

fn groups_of(candidates: [Candidate], cycles: Components) -> List<Group> {
  require cycles.labels.size == candidates.size
  claim result.size == cycles.count and every group in result { not group.is_decided() }
  claim every i, group in result { group.tally.total() == share(candidates, cycles.labels, i) }
  claim every i, group in result {
    group.is_blocked
      == any node, each in candidates { each.is_blocked and cycles.labels[node] == i }
  }

  var groups = List.filled(cycles.count, Group {})
  for node, candidate in candidates {
    // Each group has the total of its members so far.
    invariant every i, each in groups {
      each.tally.total() == share(candidates[..node], cycles.labels, i)
    }

    edit group = groups[cycles.labels[node]]
    group.tally = group.tally.plus(candidate.tally)
    if candidate.is_blocked { group.is_blocked = true }
    if candidate.action != :remove { group.only_removals = false }
    if candidate.action != :update { group.only_updates = false }
    if candidate.is_late_removal() { group.has_late_removal = true }
    if candidate.is_repeat { continue }

    group.only_repeats = false
    group.packets_missed = max(group.packets_missed, candidate.packets_missed)
  }

  groups
}

// This goes by the labels alone, so that no claim rests on how the cycles were found.
fn between_groups(needs: Graph, cycles: Components) -> Graph {
  spec labels = cycles.labels
  require cycles.labels.size == needs.node_count
  claim every node, from in labels {
    every needed in needs_of(needs, node) {
      needed < labels.size and (labels[needed] == from or result.has_edge(from, labels[needed]))
    }
  }

  var edges = List<(Int, Int)>()
  edges.reserve(needs.targets.size)
  for node, from in cycles.labels {
    invariant every done in 0..node {
      every needed in needs_of(needs, done) { links(edges, labels, labels[done], needed) }
    }

    for needed in needs.successors(node) {
      to = cycles.labels[needed]
      if to != from { edges.push((Int(from), Int(to))) }
    }
  }

  Graph.from_edges(cycles.count, edges) else panic("groups have more edges than their members")
}

fn tally_of_all(groups: [Group]) -> Tally {
  claim result.total() == sum_of(all_totals(groups))

  var tally = Tally {}
  for group in groups { tally = tally.plus(group.tally) }
  tally
}

fn leave_out_impossible(edit groups: [Group], needs: Graph, room: Room) {
  proved require none_packed(groups)
  claim follows(groups, old groups) and none_packed(groups)
  claim every i, group in old groups {
    if group.is_blocked { groups[i].left_out is not none }
  }

  claim if all_can_go(old groups, room) and (every group in old groups { not group.is_blocked }) {
    all_can_go(groups, room)
  }

  for i in 0..groups.size {
    proof each_is_within_sum(all_totals(groups), i)
    if not room.holds(groups[i].tally) {
      groups[i].left_out = :too_large
    } else if groups[i].is_blocked
        or needs.successors(i).any(needed => groups[needed].left_out is not none) {
      groups[i].left_out = :blocked
    }
  }
}

fn hold_back_each(edit groups: [Group], labels: [u32]) {
  proved require none_packed(groups)
  claim follows(groups, old groups) and none_packed(groups)

  for label in labels { groups[label].hold_back() }
}

// The groups that are offered in each stage of filling a packet. A stage that it lacks is empty.
data Order {
  // The first of these that fits jumps the queue.
  jumpers: List<Int>,
  share: Share,
  usual: List<Int>,
}

fn Order.new(groups: [Group], needs: Graph, ranks: Ranks, lead: Lead) -> Order {
  claim every i in 0..groups.size { result.usual.has(i) }

  var usual = List.filled_by(groups.size, i => i)
  sort_by_rank(edit usual, groups, ranks.usual)
  share = Share.new(groups, needs, ranks, usual)
  jumpers = match lead {
    :most_urgent => List<Int>()
    :longest_waiting => by_delay(groups, if share.order.is_empty() { usual } else { share.order })
  }

  Order { jumpers, share, usual }
}

// Returns the groups that may jump the queue, longest wait first. The given order breaks ties.
fn by_delay(groups: [Group], order: [Int]) -> List<Int> {
  var jumpers = order.filter(i => not groups[i].only_repeats)
  jumpers.sort_by_int(i => -Int(groups[i].packets_missed))
  jumpers
}

fn fill(edit groups: [Group], needs: Graph, room: Room, order: Order) {
  proved require none_packed(groups) and room.fits(Total {})
  proved require every i in 0..groups.size { order.usual.has(i) }
  claim follows(groups, old groups) and room.fits(sum_of(packed_totals(groups)))
  claim every i, group in groups {
    if group.is_packed { can_go(groups, needs, i) } else { group.left_out is not none }
  }

  claim if all_can_go(old groups, room) { all_can_go(groups, room) }

  var packer = Packer { room }
  packer.pack_first_that_fits(edit groups, needs, order.jumpers)
  packer.give_removals_their_share(edit groups, needs, order.share)
  for done, i in order.usual {
    invariant packer.is_at_rest(groups, needs)
    invariant every offered in order.usual[..done] {
      0 <= offered < groups.size and groups[offered].is_decided()
    }

    packer.offer(edit groups, needs, i)
  }
}
