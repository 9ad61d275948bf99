// What's true of the edges while `needs` collects them, and why those edges are enough.

part of dependencies

// ---- Collecting the edges ----

spec fn has_edge(edges: [(Int, Int)], from: Int, to: Int) -> Bool {
  any edge in edges { edge.0 == from and edge.1 == to }
}

spec fn has_arrivals(
  edges: [(Int, Int)],
  schema: Schema,
  change: Change,
  node: Int,
  arrivals: Map<Int, Int>,
) -> Bool {
  change.action == :remove or every id: Int {
    if change.object.refers_to(schema, id) and arrivals.get(id) is some(i) {
      has_edge(edges, node, i)
    }
  }
}

spec fn has_releases(
  edges: [(Int, Int)],
  schema: Schema,
  changes: [Change],
  version: Version,
) -> Bool {
  every i, removal in changes {
    every j, holder in changes {
      if leaves_while_held(schema, version, removal, holder) { has_edge(edges, i, j) }
    }
  }
}

spec fn has_departures(
  edges: [(Int, Int)],
  baseline: Snapshot,
  changes: [Change],
  node: Int,
) -> Bool {
  require 0 <= node < changes.size

  every i, other in changes {
    if leaves_too_soon(baseline, other, changes[node]) { has_edge(edges, i, node) }
  }
}

spec fn has_nodes_of(nodes: Map<Int, Int>, changes: [Change], action: Action) -> Bool {
  every i, change in changes {
    if change.action == action { nodes.get(change.object.id) == i }
  }
}

// ---- No reference dangles ----

// Any of a world's changes can be left out, as long as those that are sent have all that they need.
pub proof fn needs_are_enough(
  baseline: Snapshot,
  current: Snapshot,
  changes: [Change],
  sent: [Change],
) {
  require baseline.schema == current.schema, baseline.differs_just_by(changes, current)
  require in_id_order(sent), every change in sent { changes.has(change) }
  require every change in sent {
    every other in changes {
      if dangles_without(baseline, change, other) { sent.has(other) }
    }
  }

  claim baseline.nothing_dangles_after(sent)

  // The object and its target each come from the baseline or from the current world. Neither world
  // has a dangling reference, and the two ways to mix them are those of `dangles_without`.
  lookup_finds_each(baseline.objects())
  prove every id: Int {
    every target: Int {
      if baseline.get_after(sent, id) is some(object)
          and object.refers_to(baseline.schema, target) {
        baseline.get_after(sent, target) is not none
      }
    }
  }
}

// The same, for a player who holds any mix of the baseline and the versions in flight.
pub proof fn needs_cover_any_losses(
  baseline: Snapshot,
  in_flight: [Version],
  current: View,
  changes: [Change],
  sent: [Change],
  carried: [Version],
  held: Snapshot,
) {
  require baseline.schema == current.schema(), are_open(baseline, in_flight, current, changes)
  require has_all_needs(baseline, in_flight, changes, sent), could_hold(baseline, in_flight, held)
  require every id: Int { carries(carried, id) == has_change(sent, id) }
  require every version in carried { has_change(changes, version.id) }
  require every version in carried { not current.is_blocked(baseline, in_flight, version.id) }
  claim can_take(held, carried, current)

  lookup_finds_each(baseline.objects())
  prove every id: Int {
    every target: Int {
      if carries(carried, id)
          and not carries(carried, target)
          and current.get(id) is some(object)
          and object.refers_to(held.schema, target) {
        held.get(target) is not none
      }
    }
  } by {
    views.targets_are_in_the_world(current, id, target)
    if current.has_hidden_target(id, target) {
      one_end_is_blocked(baseline, in_flight, current, held, id, target)
    }
  }

  prove every id: Int {
    every target: Int {
      if carries(carried, target)
          and not carries(carried, id)
          and held.get(id) is some(object)
          and object.refers_to(held.schema, target) {
        current.get(target) is not none
      }
    }
  } by {
    if current.has_hidden_target(id, target) {
      one_end_is_blocked(baseline, in_flight, current, held, id, target)
    }
  }
}

// A reference to a hidden object blocks one end or the other, whichever copies the player holds.
proof fn one_end_is_blocked(
  baseline: Snapshot,
  in_flight: [Version],
  current: View,
  held: Snapshot,
  holder: Int,
  target: Int,
) {
  require baseline.schema == current.schema(), could_hold(baseline, in_flight, held)
  require current.has_hidden_target(holder, target)
  claim if held.get(holder) is some(object) and object.refers_to(held.schema, target) {
    current.is_blocked(baseline, in_flight, target) and held.get(target) is not none
  } else {
    current.is_blocked(baseline, in_flight, holder)
  }

  prove current.blocks(
    holder,
    held.get(holder),
    if has_reference(held.schema, held.get(holder), target) { target } else { holder },
  )
}
