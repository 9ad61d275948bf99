// A removal is late once it has missed a packet. It then outranks whatever keeps being sent, and so
// would freeze all of that for as many packets as it takes. These rules share those packets out.

part of selection

// Whether it owes its urgency to a late removal.
fn Group.serves_removal(self) -> Bool { @rank.urgency > @second_rank.urgency }

// An object that's replaced leaves too. Once that's late, its loans count as a late removal's,
// though the new object keeps its own urgency.
fn Group.second_loan(self, has_holders: Bool) -> Rank {
  is_late_replacement = has_holders and not @only_removals and @packets_missed > 0
  if is_late_replacement and not @is_hurried() { return Rank {} }
  Rank { ..@second_rank, is_lent: true }
}

fn Group.is_hurried(self) -> Bool { @rank.urgency == top_urgency }

// Offers groups in order, until those that serve late removals have taken half of the room. That
// keeps up with any creations in the other half, since a removal takes fewer bits than a creation.
fn Packer.give_removals_their_share(edit self, edit groups: [Group], needs: Graph, order: [Int]) {
  proved require @is_at_rest(groups, needs)
  claim @is_at_rest(groups, needs) and @room == old @room and follows(groups, old groups)
  claim if all_can_go(old groups, @room) { all_can_go(groups, @room) }

  var bits_taken = 0
  for i in order {
    before = @packed
    @offer(edit groups, needs, i)
    if not groups[i].serves_removal() { continue }
    bits_taken += @packed.bits() - before.bits()
    if not @room.holds(Tally { own_bits: 2 * bits_taken }) { return }
  }
}

// What that share leaves may be too small for an important update. So in every other packet, the
// most urgent one goes before the removals, if it would beat them at level 0. It mustn't need
// anything, or it could bring in objects faster than they leave.
fn let_an_update_cut_in(edit order: List<Int>, groups: [Group], needs: Graph, second_order: [Int]) {
  first = order.find_where(i => groups[i].serves_removal()) else return
  update = second_order.first_where(i => {
    groups[i].only_updates and groups[i].left_out is none and needs.successors(i).is_empty()
  }) else return

  var delay = u32(0)
  for group in groups {
    if group.only_removals and group.left_out is none { delay = max(delay, group.packets_missed) }
  }

  if delay % 2 == 1 and groups[update].second_rank.urgency > urgency(0, delay) {
    order.insert(first, update)
  }
}

// A dead chain could fill every packet with repeats of its removals in flight, just to add a few.
// So a removal that keeps missing packets waits until those that it needs are settled.
fn await_removals_in_flight(edit groups: [Group], needs: Graph) {
  proved require none_packed(groups)
  claim follows(groups, old groups) and none_packed(groups)

  for i in 0..groups.size {
    group = groups[i]
    if not group.only_removals or group.packets_missed < 2 or group.is_hurried() { continue }
    if needs.successors(i).any(j => groups[j].only_removals and groups[j].only_repeats) {
      groups[i].hold_back()
    }
  }
}
