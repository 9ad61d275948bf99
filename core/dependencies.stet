// Finds the changes that can't be sent without others, because of references between objects.

part proofs/dependencies

import graph { Graph }
import ./object_lists { lookup_finds_each }
import ./objects { Object, references_are_listed }
import ./schemas { Schema }
import ./snapshots { Action, Change, Snapshot, has_change, in_id_order }
import ./versions { Version, are_open, can_take, carries, copy_after, could_hold }
import ./views { View, has_reference }

// Whether a reference would dangle if `change` arrived without `other`.
pub spec fn dangles_without(baseline: Snapshot, change: Change, other: Change) -> Bool {
  refers_ahead(baseline, change, other) or leaves_too_soon(baseline, change, other)
}

spec fn refers_ahead(baseline: Snapshot, change: Change, creation: Change) -> Bool {
  change.action != :remove
    and creation.action == :create
    and change.object.refers_to(baseline.schema, creation.object.id)
}

spec fn leaves_too_soon(baseline: Snapshot, removal: Change, holder: Change) -> Bool {
  removal.action == :remove
    and holder.action != :create
    and not baseline.is_withdrawal(holder)
    and holder.position < baseline.count()
    and lets_go(baseline.schema, baseline.objects()[holder.position], holder, removal.object.id)
}

// The same, for a player who holds this version of the other object.
pub spec fn dangles_with(schema: Schema, version: Version, change: Change, other: Change) -> Bool {
  refers_to_removed(schema, version, change, other)
    or leaves_while_held(schema, version, change, other)
}

spec fn refers_to_removed(
  schema: Schema,
  version: Version,
  change: Change,
  target: Change,
) -> Bool {
  version.id == target.object.id
    and version.state is none
    and change.action != :remove
    and target.action != :remove
    and change.object.refers_to(schema, version.id)
}

spec fn leaves_while_held(
  schema: Schema,
  version: Version,
  removal: Change,
  holder: Change,
) -> Bool {
  version.id == holder.object.id
    and removal.action == :remove
    and version.object() is some(before)
    and lets_go(schema, before, holder, removal.object.id)
}

spec fn lets_go(schema: Schema, before: Object, change: Change, id: Int) -> Bool {
  before.refers_to(schema, id)
    and (change.action == :remove or not change.object.refers_to(schema, id))
}

// Whether no change is sent without one that it needs, whichever copies the player holds.
pub spec fn has_all_needs(
  baseline: Snapshot,
  in_flight: [Version],
  changes: [Change],
  sent: [Change],
) -> Bool {
  every change in changes {
    every other in changes {
      if has_change(sent, change.object.id) and not has_change(sent, other.object.id) {
        not dangles_without(baseline, change, other) and every version in in_flight {
          not dangles_with(baseline.schema, version, change, other)
        }
      }
    }
  }
}

// Both graphs have a node for each change.
pub data Needs {
  // An edge to each change that has to arrive no later.
  all: Graph,
  // Just the edges from an object that leaves to those that have to let go of it first.
  releases: Graph,
}

// The changes have to be all of those that are open, in order of id. The player may hold any of the
// versions in flight, or none of them.
pub fn needs(baseline: Snapshot, changes: [Change], in_flight: [Version] = []) -> Needs {
  proved require in_id_order(changes)
    and every change in changes { baseline.admits_from_sender(change) }
  claim result.all.node_count == changes.size and result.releases.node_count == changes.size
  claim every i, change in changes {
    every j, other in changes {
      if dangles_without(baseline, change, other) { result.all.has_edge(i, u32.wrap(j)) }
    }
  }

  claim every version in in_flight {
    every i, change in changes {
      every j, other in changes {
        if dangles_with(baseline.schema, version, change, other) {
          result.all.has_edge(i, u32.wrap(j))
        }
      }
    }
  }

  (arrivals, departures) = comings_and_goings(changes, in_flight)
  var edges = List<(Int, Int)>(), releases = List<(Int, Int)>()
  for node, change in changes {
    invariant every done in 0..node {
      has_arrivals(edges, baseline.schema, changes[done], done, arrivals)
        and has_departures(edges, baseline, changes, done)
    }

    // An object can't refer to another before that has arrived.
    spec at_start = edges
    if change.action != :remove {
      proof references_are_listed(change.object, baseline.schema)
      references = baseline.schema.references_of(change.object.kind)
      for seen, field in references {
        invariant at_start.is_prefix_of(edges)
        invariant every done in references[..seen] {
          if arrivals.get(change.object.values[done]) is some(other) { edges.has((node, other)) }
        }

        if arrivals.get(change.object.values[field]) is some(arrival) {
          edges.push((node, arrival))
        }
      }
    }

    prove has_arrivals(edges, baseline.schema, change, node, arrivals)

    // An object can't leave before the others have let go of it.
    if change.action != :create and not baseline.is_withdrawal(change) {
      holder = Holder { node, before: baseline.object(change.position), change }
      holder.add_releases(edit edges, edit releases, baseline.schema, departures)
    }
  }

  spec from_baseline = edges
  for seen, version in in_flight {
    invariant from_baseline.is_prefix_of(edges)
    invariant every done in in_flight[..seen] {
      has_releases(edges, baseline.schema, changes, done)
    }

    before = version.object() else continue
    node = snapshots.find_change(changes, version.id) else continue
    holder = Holder { node, before, change: changes[node] }
    holder.add_releases(edit edges, edit releases, baseline.schema, departures)
  }

  Needs {
    all: Graph.from_edges(changes.size, edges)
      else panic("there are over 2^30 changes or references"),
    releases: Graph.from_edges(changes.size, releases)
      else panic("there are more releases than needs"),
  }
}

// A copy of an object that the player may hold, and the change that overwrites it.
data Holder { node: Int, before: Object, change: Change }

// Adds an edge to both lists from each object that leaves, and that this copy has to let go of.
inline fn Holder.add_releases(
  self,
  edit edges: List<(Int, Int)>,
  edit releases: List<(Int, Int)>,
  schema: Schema,
  departures: Map<Int, Int>,
) {
  proved require @change.action == :remove or @change.object.fits(schema)
  claim (old edges).is_prefix_of(edges)
  claim every id: Int {
    if lets_go(schema, @before, @change, id) and departures.get(id) is some(departure) {
      has_edge(edges, departure, @node)
    }
  }

  proof if @change.action != :remove { references_are_listed(@change.object, schema) }
  is_updated = @change.action != :remove and @change.object.kind == @before.kind
  references = schema.references_of(@before.kind)
  for seen, field in references {
    invariant every done in references[..seen] {
      if done < @before.values.size and departures.get(@before.values[done]) is some(other) {
        edges.has((other, @node))
          or (is_updated and @change.object.values.get(done) == @before.values[done])
      }
    }

    target = @before.values[field]
    is_kept = is_updated and @change.object.values[field] == target
    if not is_kept and departures.get(target) is some(departure) {
      edges.push((departure, @node))
      releases.push((departure, @node))
    }
  }
}

// Returns the node of each id that arrives, and of each that leaves. An id that's used again names
// a different object, so a replacement is in both.
fn comings_and_goings(changes: [Change], in_flight: [Version]) -> (Map<Int, Int>, Map<Int, Int>) {
  proved require in_id_order(changes)
  claim has_nodes_of(result.0, changes, :create) and has_nodes_of(result.1, changes, :remove)
  claim every version in in_flight {
    every i, change in changes {
      if version.id == change.object.id and version.state is none and change.action != :remove {
        result.0.get(version.id) == i
      }
    }
  }

  var arrivals = Map<Int, Int>(), departures = Map<Int, Int>()
  for node, change in changes {
    if change.action is :create | :replace { arrivals[change.object.id] = node }
    if change.action is :remove | :replace { departures[change.object.id] = node }
  }

  for version in in_flight {
    node = snapshots.find_change(changes, version.id) else continue
    (before, after) = (version.object(), changes[node].outcome())
    if before?.kind == after?.kind { continue }
    if after is not none { arrivals[version.id] = node }
    if before is not none { departures[version.id] = node }
  }

  (arrivals, departures)
}
