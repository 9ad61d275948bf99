// No packet depends on the priority of an id that the player neither sees nor could be holding.

part of snappack

spec fn could_know(baseline: Snapshot, in_flight: [Version], current: View, id: Int) -> Bool {
  current.get(id) is not none
    or baseline.get(id) is not none
    or any version in in_flight { version.id == id and version.state is not none }
}

// Whether two lists differ only in such ids, apart from their order and repeats.
spec fn agree_where_known(
  baseline: Snapshot,
  in_flight: [Version],
  current: View,
  these: [Priority],
  those: [Priority],
) -> Bool {
  every priority: Priority {
    if could_know(baseline, in_flight, current, priority.id) {
      these.has(priority) == those.has(priority)
    }
  }
}

pub proof fn send_ignores_unknown_priorities(
  sender: Sender,
  world: Snapshot,
  these: [Priority],
  those: [Priority],
  budget: Int,
  hidden: [Int],
) {
  claim if View.new(world, hidden) returns view
      and agree_where_known(sender.baseline, sender.in_flight, view, these, those)
      and after_sending(sender, world, these, budget, hidden) returns one
      and after_sending(sender, world, those, budget, hidden) returns two {
    identical(one, two)
  }

  if View.new(world, hidden) returns view
      and agree_where_known(sender.baseline, sender.in_flight, view, these, those) {
    prove every room: Room {
      every lead: Lead {
        if can_pack(sender, view, room)
            and sender.pack(view, these, room, lead) returns first
            and sender.pack(view, those, room, lead) returns second {
          first == second
        }
      }
    } by {
      same_levels_give_same_packets(sender, view, these, those, room, lead)
    }
  }
}

pub proof fn encode_ignores_unknown_priorities(
  baseline: Snapshot,
  waiting: [Deferred],
  world: Snapshot,
  these: [Priority],
  those: [Priority],
  budget: Int,
) {
  claim if View.new(world) returns view
      and agree_where_known(baseline, [], view, these, those)
      and encode(baseline, waiting, world, these, budget) returns one
      and encode(baseline, waiting, world, those, budget) returns two {
    identical(one, two)
  }

  unfold encode
  if View.new(world) returns view
      and agree_where_known(baseline, [], view, these, those)
      and baseline.schema == world.schema
      and baseline.changes_to(world) returns changes {
    same_levels(changes, view, view, these, those)
  }
}

proof fn same_levels_give_same_packets(
  sender: Sender,
  view: View,
  these: [Priority],
  those: [Priority],
  room: Room,
  lead: Lead,
) {
  require can_pack(sender, view, room)
  require agree_where_known(sender.baseline, sender.in_flight, view, these, those)
  claim if sender.pack(view, these, room, lead) returns first
      and sender.pack(view, those, room, lead) returns second {
    first == second
  }

  if versions.open_changes(sender.baseline, sender.in_flight, view) returns changes {
    same_levels(changes, view, view, these, those)
  }
}
