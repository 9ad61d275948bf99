// What's true of the edges while `needs` collects them, and of the references that have none.

part of dependencies

spec fn has_edge(edges: [(Int, Int)], from: Int, to: Int) -> Bool {
  any edge in edges { edge.0 == from and edge.1 == to }
}

spec fn has_arrivals(
  edges: [(Int, Int)],
  schema: Schema,
  change: Change,
  node: Int,
  arrivals: Map<Int, Int>,
) -> Bool {
  change.action == :remove or every id: Int {
    if change.object.refers_to(schema, id) and arrivals.get(id) is some(i) {
      has_edge(edges, node, i)
    }
  }
}

spec fn has_releases(
  edges: [(Int, Int)],
  schema: Schema,
  changes: [Change],
  version: Version,
) -> Bool {
  every i, removal in changes {
    every j, holder in changes {
      if leaves_while_held(schema, version, removal, holder) { has_edge(edges, i, j) }
    }
  }
}

spec fn has_departures(
  edges: [(Int, Int)],
  baseline: Snapshot,
  changes: [Change],
  node: Int,
) -> Bool {
  require 0 <= node < changes.size

  every i, other in changes {
    if leaves_too_soon(baseline, other, changes[node]) { has_edge(edges, i, node) }
  }
}

spec fn has_nodes_of(nodes: Map<Int, Int>, changes: [Change], action: Action) -> Bool {
  every i, change in changes {
    if change.action == action { nodes.get(change.object.id) == i }
  }
}

// A reference to a hidden object blocks one end or the other, whichever copies the player holds.
proof fn one_end_is_blocked(
  baseline: Snapshot,
  in_flight: [Version],
  current: View,
  held: Snapshot,
  holder: Int,
  target: Int,
) {
  require baseline.schema == current.schema(), could_hold(baseline, in_flight, held)
  require current.has_hidden_target(holder, target)
  claim if held.get(holder) is some(object) and object.refers_to(held.schema, target) {
    current.is_blocked(baseline, in_flight, target) and held.get(target) is not none
  } else {
    current.is_blocked(baseline, in_flight, holder)
  }

  prove current.blocks(
    holder,
    held.get(holder),
    if has_reference(held.schema, held.get(holder), target) { target } else { holder },
  )
}
