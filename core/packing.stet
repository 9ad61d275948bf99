// Fills a packet with groups of changes, each together with all that it needs.

part of selection

// A packet that's being filled. The lists belong to one offer, and are here to reuse their memory.
data Packer {
  room: Room,
  packed: Tally = Tally {},
  // Each of these groups needs the next.
  path: List<Visit> = [],
  added: List<Int> = [],
}

// The tally is of the group, and of what has been added for its needs so far.
data Visit { group: Int, tally: Tally, needs_seen: Size = 0 }

fn Packer.pack_first_that_fits(edit self, edit groups: [Group], needs: Graph, order: [Int]) {
  proved require @is_at_rest(groups, needs)
  claim @is_at_rest(groups, needs) and @room == old @room and follows(groups, old groups)
  claim if all_can_go(old groups, @room) { all_can_go(groups, @room) }

  for i in order {
    @offer(edit groups, needs, i)
    if groups[i].is_packed { return }
  }
}

// Packs a group together with all that it needs, or else packs nothing and leaves it out.
fn Packer.offer(edit self, edit groups: [Group], needs: Graph, offered: Int) {
  proved require @is_at_rest(groups, needs)
  claim @is_at_rest(groups, needs) and @room == old @room
  claim follows(groups, old groups) and groups[offered].is_decided()
  claim if all_can_go(old groups, @room) { all_can_go(groups, @room) }

  if groups[offered].is_decided() { return }

  proof if all_can_go(groups, @room) { one_more_fits(groups, @room, offered) }

  // Most offers are to a packet that's already full.
  if not @room.holds(@packed.plus(groups[offered].tally)) {
    groups[offered].left_out = :no_room
    prove packed_totals(groups) == packed_totals(old groups)
    return
  }

  @added.clear()
  @add(edit groups, offered)
  while @path.last() is some(visit) {
    invariant @room == old @room and follows(groups, old groups)
    invariant if all_can_go(old groups, @room) { all_can_go(groups, @room) }
    invariant if @path.is_empty() { @is_at_rest(groups, needs) and groups[offered].is_decided() }
    invariant if not @path.is_empty() {
      @packed == old @packed
        and @path[0].group == offered
        and @can_undo(groups, old groups)
        and @has_counted(groups)
        and @has_followed(groups, needs)
    }

    spec before_step = self
    total = @packed.plus(visit.tally)
    proof if all_can_go(groups, @room) { the_last_visit_fits(self, groups) }
    if groups[visit.group].left_out is not none or not @room.holds(total) {
      @undo(edit groups)
      prove packed_totals(groups) == packed_totals(old groups)
    } else if needs.successors(visit.group).get(visit.needs_seen) is some(needed) {
      @path[@path.size - 1].needs_seen += 1
      prove @path_totals() == before_step.path_totals()
      if not groups[needed].is_packed { @add(edit groups, needed) }
      prove @has_followed(groups, needs)
    } else {
      _ = @path.pop()
      prove before_step.path_totals() == @path_totals() + [visit.tally.total()]
      spec shorter = @path_totals()
      if edit @path.last() is some(earlier) {
        earlier.tally = earlier.tally.plus(visit.tally)
      } else {
        @packed = total
      }

      proof if @path.size > 0 {
        one_total_grows(shorter, @path_totals(), @path.size - 1, visit.tally.total())
      }

      prove @has_followed(groups, needs)
    }
  }
}

fn Packer.add(edit self, edit groups: [Group], group: Int) {
  claim 0 <= group < groups.size and @room == old @room and @packed == old @packed
  claim groups == (old groups).with_item_at(group, Group { ..old groups[group], is_packed: true })
  claim @added == old @added + [group]
  claim @path == old @path + [Visit { group, tally: groups[group].tally }]
  claim if (old self).has_counted(old groups) and not old groups[group].is_packed {
    @has_counted(groups)
  }

  groups[group].is_packed = true
  @added.push(group)
  @path.push(Visit { group, tally: groups[group].tally })

  spec extra = groups[group].tally.total()
  proof if not old groups[group].is_packed {
    one_total_grows(packed_totals(old groups), packed_totals(groups), group, extra)
  }
}

// Gives up on an offer. The whole path needs the group that didn't fit, and leaving it all out now
// saves searching a chain again from each of its links.
fn Packer.undo(edit self, edit groups: [Group]) {
  claim @path.is_empty() and @room == old @room and @packed == old @packed
  claim every i, group in groups {
    was = (old groups)[i]
    group.tally == was.tally
      and group.is_packed == (was.is_packed and not (old @added).has(i))
      and group.left_out == if is_on(old @path, i) { Reason.no_room } else { was.left_out }
  }

  for visit in @path { groups[visit.group].left_out = :no_room }

  for added in @added { groups[added].is_packed = false }

  @path.clear()
}
