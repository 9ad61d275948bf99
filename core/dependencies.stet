// Finds the changes that can't be sent without others, because of references between objects.

import graph { Graph }
import ./snapshots { Change, Snapshot }

// Returns a graph with a node for each change, and an edge to each change that has to arrive no
// later than it does. The changes have to be all of those between two snapshots, in order of id.
pub fn needs(baseline: Snapshot, changes: [Change]) -> Graph {
  // An id that's used again names a different object, so a replacement is in both of these.
  var arrivals = Map<Int, Int>(), departures = Map<Int, Int>()
  for node, change in changes {
    if change.action is :create | :replace { arrivals[change.object.id] = node }
    if change.action is :remove | :replace { departures[change.object.id] = node }
  }

  var edges = List<(Int, Int)>()
  for node, change in changes {
    // An object can't refer to another before that has arrived.
    if change.action != :remove {
      for field in baseline.schema.references_of(change.object.kind) {
        if arrivals.get(change.object.values[field]) is some(arrival) {
          edges.push((node, arrival))
        }
      }
    }

    // An object can't leave before the others have let go of it.
    if change.action != :create {
      before = baseline.object(change.position)
      for field in baseline.schema.references_of(before.kind) {
        target = before.values[field]
        is_kept = change.action == :update and change.object.values[field] == target
        if not is_kept and departures.get(target) is some(departure) {
          edges.push((departure, node))
        }
      }
    }
  }

  Graph.from_edges(changes.size, edges) else panic("there are over 2^30 changes or references")
}
