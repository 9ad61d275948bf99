// A removal is late once it has missed a packet. It then outranks whatever keeps being sent, and so
// would freeze all of that for as many packets as it takes. These rules share those packets out.

part of selection

fn Candidate.is_late_removal(self) -> Bool {
  @action == :remove and @packets_missed > 0 and not @is_repeat
}

// An object that's replaced leaves too. Once that's late, it only lends in the late removals'
// share, though the new object keeps its own urgency.
fn is_late_replacement(groups: [Group], releases: Graph, ranks: [Rank], i: Int) -> Bool {
  not releases.successors(i).is_empty()
    and not groups[i].only_removals
    and groups[i].packets_missed > 0
    and groups[i].left_out is none
    and not ranks[i].is_hurried()
}

// Whether a packet has a share for late removals. One that's hurried goes first without it.
fn has_late_removals(groups: [Group], releases: Graph, ranks: [Rank]) -> Bool {
  // Groups that need others have the higher numbers, so this meets a removal before its holders.
  for i, group in reverse groups {
    if group.has_late_removal and not ranks[i].is_hurried() { return true }
    if is_late_replacement(groups, releases, ranks, i) { return true }
  }

  false
}

// The first stage of a packet that has late removals.
data Share {
  order: List<Int> = [],
  // Whether each group owes its place in that order to a late removal.
  serves_removal: List<Bool> = [],
}

fn Share.new(groups: [Group], needs: Graph, ranks: Ranks, usual_order: [Int]) -> Share {
  in_share = ranks.in_share else return Share {}
  serves_removal = List.filled_by(groups.size, i => in_share[i].weight > ranks.usual[i].weight)

  // Ties keep the usual order, or a removal's loan would keep sending the same few of its holders.
  var order = copy usual_order
  sort_by_rank(edit order, groups, in_share)
  if order.find_where(i => serves_removal[i]) is some(first)
      and update_that_cuts_in(groups, needs, ranks.usual, usual_order) is some(update) {
    order.insert(first, update)
  }

  Share { order, serves_removal }
}

// What the share leaves may be too small for an important update. So in every other packet, the
// most urgent one goes before the removals, if it would beat them at level 0. It mustn't need
// anything, or it could bring in objects faster than they leave.
fn update_that_cuts_in(groups: [Group], needs: Graph, ranks: [Rank], usual_order: [Int]) -> Int? {
  update = try usual_order.first_where(i => {
    groups[i].only_updates and groups[i].left_out is none and needs.successors(i).is_empty()
  })

  var delay = u32(0)
  for group in groups {
    if group.only_removals and group.left_out is none { delay = max(delay, group.packets_missed) }
  }

  at_level_0 = weight_of(:ordinary, urgency(0, delay))
  if delay % 2 == 1 and ranks[update].weight > at_level_0 { update } else { none }
}

// Offers groups in order, until those that serve late removals have taken half of the room. That
// keeps up with any creations in the other half, since a removal takes fewer bits than a creation.
fn Packer.give_removals_their_share(edit self, edit groups: [Group], needs: Graph, share: Share) {
  proved require @is_at_rest(groups, needs)
  claim @is_at_rest(groups, needs) and @room == old @room and follows(groups, old groups)
  claim if all_can_go(old groups, @room) { all_can_go(groups, @room) }

  var bits_taken = 0
  for i in share.order {
    before = @packed
    @offer(edit groups, needs, i)
    if not share.serves_removal[i] { continue }
    bits_taken += @packed.bits() - before.bits()
    if not @room.holds(Tally { own_bits: 2 * bits_taken }) { return }
  }
}

// A dead chain could fill every packet with repeats of its removals in flight, just to add a few.
// So a removal that keeps missing packets waits until those that it needs are settled.
fn await_removals_in_flight(edit groups: [Group], needs: Graph, ranks: [Rank]) {
  proved require none_packed(groups)
  claim follows(groups, old groups) and none_packed(groups)

  for i in 0..groups.size {
    group = groups[i]
    if not group.only_removals or group.packets_missed < 2 or ranks[i].is_hurried() { continue }
    if needs.successors(i).any(j => groups[j].only_removals and groups[j].only_repeats) {
      groups[i].hold_back()
    }
  }
}
