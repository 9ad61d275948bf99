// What's true of a packet while it's being filled, and the lemmas that `select` rests on.

part of selection

// ---- Groups ----

spec fn has_packed(groups: [Group], i: Int) -> Bool { 0 <= i < groups.size and groups[i].is_packed }

spec fn packed_totals(groups: [Group]) -> [Total] {
  groups.map(group => if group.is_packed { group.tally.total() } else { Total {} })
}

// Whether these are the same groups later on, with no decision taken back.
spec fn follows(groups: [Group], earlier: [Group]) -> Bool {
  groups.size == earlier.size and every i, group in groups {
    group.tally == earlier[i].tally
      and (group.is_decided() or not earlier[i].is_decided())
      and (group.left_out is not none or earlier[i].left_out is none)
  }
}

spec fn none_packed(groups: [Group]) -> Bool {
  every group in groups { not group.is_packed }
}

spec fn can_go(groups: [Group], needs: Graph, i: Int) -> Bool {
  0 <= i < groups.size
    and groups[i].left_out is none
    and every needed in needs_of(needs, i) { has_packed(groups, needed) }
}

// `successors`, for any graph and number.
spec fn needs_of(needs: Graph, node: Int) -> [u32] {
  opaque

  claim every needed: u32 { needs.has_edge(node, needed) == result.has(needed) }

  if not 0 <= node < needs.node_count { return [] }
  (start, end) = (needs.first_edge(node), needs.first_edge(node + 1))
  if start <= end { needs.targets[start..end] } else { [] }
}

// Whether the node `needed` is in the group `from`, or in one that it has an edge to.
spec fn links(edges: [(Int, Int)], labels: [u32], from: u32, needed: u32) -> Bool {
  needed < labels.size
    and (labels[needed] == from
      or any edge in edges { edge.0 == from and edge.1 == labels[needed] })
}

// ---- The packer ----

// Between offers, the packed groups fit, and have all that they need.
spec fn Packer.is_at_rest(self, groups: [Group], needs: Graph) -> Bool {
  @path.is_empty()
    and @packed.total() == sum_of(packed_totals(groups))
    and @room.fits(@packed.total())
    and every i, group in groups {
      if group.is_packed { can_go(groups, needs, i) }
    }
}

spec fn is_on(path: [Visit], group: Int) -> Bool {
  any visit in path { visit.group == group }
}

spec fn Packer.path_totals(self) -> [Total] { @path.map(visit => visit.tally.total()) }

// During an offer, `added` has all that has changed since its start.
spec fn Packer.can_undo(self, groups: [Group], start: [Group]) -> Bool {
  groups.size == start.size
    and (every visit in @path {
      has_packed(groups, visit.group) and not has_packed(start, visit.group)
    })
    and every i, group in groups {
      group.left_out == start[i].left_out
        and if @added.has(i) {
          group.is_packed and not start[i].is_packed
        } else {
          group.is_packed == start[i].is_packed
        }
    }
}

// Each packed group is counted once, either in `packed` or in a visit.
spec fn Packer.has_counted(self, groups: [Group]) -> Bool {
  @packed.total().plus(sum_of(@path_totals())) == sum_of(packed_totals(groups))
}

// A packed group's needs are packed, apart from those that its visit has still to see.
spec fn Packer.has_followed(self, groups: [Group], needs: Graph) -> Bool {
  (every i, group in groups {
    if group.is_packed { is_on(@path, i) or can_go(groups, needs, i) }
  })
    and every visit in @path {
      every k, needed in needs_of(needs, visit.group) {
        k >= visit.needs_seen or has_packed(groups, needed)
      }
    }
}

// ---- From groups back to candidates ----

// The total of the candidates that are in one group.
spec fn share(candidates: [Candidate], labels: [u32], group: Int) -> Total {
  require candidates.size <= labels.size

  last = candidates.last() else return Total {}
  earlier = share(candidates[..candidates.size - 1], labels, group)
  if labels[candidates.size - 1] == group { earlier.plus(last.tally.total()) } else { earlier }
}

spec fn packed_shares(candidates: [Candidate], labels: [u32], groups: [Group]) -> [Total] {
  require candidates.size <= labels.size

  range_list(0, groups.size)
    .map(i => if has_packed(groups, i) { share(candidates, labels, i) } else { Total {} })
}

// Adding up the candidates that are sent gives the same as adding up their groups.
proof fn shares_add_up(
  candidates: [Candidate],
  labels: [u32],
  groups: [Group],
  left_out: [Reason?],
) {
  require candidates.size <= labels.size, left_out.size == labels.size
  require every i, label in labels { (left_out[i] is none) == has_packed(groups, label) }
  decreases candidates.size
  claim sent_total(candidates, left_out) == sum_of(packed_shares(candidates, labels, groups))

  shares = packed_shares(candidates, labels, groups)
  if candidates.last() is some(last) {
    earlier = candidates[..candidates.size - 1]
    shares_add_up(earlier, labels, groups, left_out)
    if left_out[earlier.size] is none {
      one_total_grows(
        packed_shares(earlier, labels, groups),
        shares,
        labels[earlier.size],
        last.tally.total(),
      )
    } else {
      prove shares == packed_shares(earlier, labels, groups)
    }
  } else {
    nothing_adds_up_to_nothing(shares)
  }
}

// ---- When there's room for everything ----

spec fn all_totals(groups: [Group]) -> [Total] { groups.map(group => group.tally.total()) }

spec fn Room.fits_any_part_of(self, whole: Total) -> Bool {
  every total: Total {
    if total.is_within(whole) { @fits(total) }
  }
}

spec fn all_can_go(groups: [Group], room: Room) -> Bool {
  room.fits_any_part_of(sum_of(all_totals(groups)))
    and every group in groups { group.left_out is none }
}

proof fn groups_add_up(candidates: [Candidate], labels: [u32], groups: [Group], room: Room) {
  spec whole = sent_total(candidates, nothing_left_out(candidates.size))

  require candidates.size == labels.size <= 1 << 56, every label in labels { label < groups.size }
  require every i, group in groups { group.tally.total() == share(candidates, labels, i) }

  claim if room.fits(whole) { room.fits_any_part_of(sum_of(all_totals(groups))) }

  packed = groups.map(group => Group { ..group, is_packed: true })
  shares_add_up(candidates, labels, packed, nothing_left_out(candidates.size))
  prove every total: Total {
    if room.fits(whole) and total.is_within(whole) { room.fits(total) }
  } by {
    packets.a_part_is_no_larger(total, whole, room.frame_bits)
  }
}

proof fn one_more_fits(groups: [Group], room: Room, i: Int) {
  require all_can_go(groups, room), 0 <= i < groups.size, not groups[i].is_packed
  claim room.fits(sum_of(packed_totals(groups)).plus(groups[i].tally.total()))

  more = packed_totals(groups).with_item_at(i, groups[i].tally.total())
  one_total_grows(packed_totals(groups), more, i, groups[i].tally.total())
  sums_are_within(more, all_totals(groups))
}

proof fn the_last_visit_fits(packer: Packer, groups: [Group]) {
  require all_can_go(groups, packer.room), packer.has_counted(groups), packer.path.size > 0
  claim packer.room.fits(
    packer.packed.total().plus(packer.path[packer.path.size - 1].tally.total())
  )

  sums_are_within(packed_totals(groups), all_totals(groups))
}

// ---- Sums of totals ----

spec fn sum_of(totals: [Total]) -> Total {
  last = totals.last() else return Total {}
  sum_of(totals[..totals.size - 1]).plus(last)
}

proof fn nothing_adds_up_to_nothing(totals: [Total]) {
  require every total in totals { total == Total {} }
  claim sum_of(totals) == Total {}
}

proof fn one_total_grows(before: [Total], after: [Total], at: Int, extra: Total) {
  require after.size == before.size, 0 <= at < before.size, after[at] == before[at].plus(extra)
  require every i in 0..before.size { i == at or after[i] == before[i] }
  decreases before.size
  claim sum_of(after) == sum_of(before).plus(extra)

  last = before.size - 1
  if at < last { one_total_grows(before[..last], after[..last], at, extra) }
}

proof fn each_is_within_sum(totals: [Total], i: Int) {
  require 0 <= i < totals.size
  claim totals[i].is_within(sum_of(totals))
}

proof fn sums_are_within(parts: [Total], wholes: [Total]) {
  require parts.size == wholes.size, every i, whole in wholes { parts[i].is_within(whole) }
  decreases parts.size
  claim sum_of(parts).is_within(sum_of(wholes))

  if parts.size > 0 {
    sums_are_within(parts[..parts.size - 1], wholes[..parts.size - 1])
  }
}
