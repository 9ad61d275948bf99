// What's true of the edges while `needs` collects them.

part of dependencies

spec fn has_edge(edges: [(Int, Int)], from: Int, to: Int) -> Bool {
  any edge in edges { edge.0 == from and edge.1 == to }
}

spec fn has_arrivals(
  edges: [(Int, Int)],
  schema: Schema,
  change: Change,
  node: Int,
  arrivals: Map<Int, Int>,
) -> Bool {
  change.action == :remove or every id: Int {
    if change.object.refers_to(schema, id) and arrivals.get(id) is some(i) {
      has_edge(edges, node, i)
    }
  }
}

spec fn has_releases(
  edges: [(Int, Int)],
  schema: Schema,
  changes: [Change],
  version: Version,
) -> Bool {
  every i, removal in changes {
    every j, holder in changes {
      if leaves_while_held(schema, version, removal, holder) { has_edge(edges, i, j) }
    }
  }
}

spec fn has_departures(
  edges: [(Int, Int)],
  baseline: Snapshot,
  changes: [Change],
  node: Int,
) -> Bool {
  require 0 <= node < changes.size

  every i, other in changes {
    if leaves_too_soon(baseline, other, changes[node]) { has_edge(edges, i, node) }
  }
}

spec fn has_nodes_of(nodes: Map<Int, Int>, changes: [Change], action: Action) -> Bool {
  every i, change in changes {
    if change.action == action { nodes.get(change.object.id) == i }
  }
}
