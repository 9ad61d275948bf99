// Nothing that a sender does depends on the kinds or the values of hidden objects.

part of snappack

pub proof fn hidden_objects_make_no_difference(
  sender: Sender,
  world: Snapshot,
  other: Snapshot,
  priorities: [Priority],
  budget: Int,
  hidden: [Int],
) {
  require world.schema == other.schema, world.tick() == other.tick()
  require every id: Int { hidden.has(id) or world.get(id) == other.get(id) }
  claim if after_sending(sender, world, priorities, budget, hidden) returns one
      and after_sending(sender, other, priorities, budget, hidden) returns two {
    identical(one, two)
  }

  if View.new(world, hidden) returns view and View.new(other, hidden) returns other_view {
    prove view.looks_like(other_view)
    prove every room: Room {
      every lead: Lead {
        if can_pack(sender, view, room)
            and sender.pack(view, priorities, room, lead) returns first
            and sender.pack(other_view, priorities, room, lead) returns second {
          first == second
        }
      }
    } by {
      same_packets(sender, view, other_view, priorities, room, lead)
    }
  }
}

proof fn same_packets(
  sender: Sender,
  view: View,
  other: View,
  priorities: [Priority],
  room: Room,
  lead: Lead,
) {
  require view.looks_like(other), can_pack(sender, view, room)
  claim if sender.pack(view, priorities, room, lead) returns first
      and sender.pack(other, priorities, room, lead) returns second {
    first == second
  }

  (baseline, in_flight) = (sender.baseline, sender.in_flight)
  same_changes_are_open(baseline, in_flight, view, other)
  if versions.open_changes(baseline, in_flight, view) returns changes {
    same_changes_are_blocked(baseline, in_flight, view, other, changes)
    same_levels(changes, view, other, priorities, priorities)
  }
}

proof fn same_changes_are_open(baseline: Snapshot, in_flight: [Version], view: View, other: View) {
  require view.looks_like(other), baseline.schema == view.schema()
  claim versions.open_changes(baseline, in_flight, view)
    == versions.open_changes(baseline, in_flight, other)

  these = versions.open_changes(baseline, in_flight, view)
  those = versions.open_changes(baseline, in_flight, other)
  prove every one in these {
    every two in those {
      if one.object.id == two.object.id { one == two }
    }
  }

  same_members_sorted(these, those, (a, b) => a.object.id < b.object.id)
}

proof fn same_changes_are_blocked(
  baseline: Snapshot,
  in_flight: [Version],
  view: View,
  other: View,
  changes: [Change],
) {
  require view.looks_like(other)
  claim if view.blocked_among(changes, baseline, in_flight) returns first
      and other.blocked_among(changes, baseline, in_flight) returns second {
    first == second
  }
}
