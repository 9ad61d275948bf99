// Keeps linked dead objects from piling up at a sender's player.
//
// A dead chain loses only a packet's worth in each round trip, so a queue can feed it faster than
// it drains. But separate chains drain side by side. So while there's a pile, the sender cuts the
// queue, by holding back the changes that would link its new pieces to others.

import graph
import ./dependencies { Needs }
import ./fields { no_object }
import ./objects { Object }
import ./packets { Tally }
import ./schemas { Schema }
import ./selection { Candidate, Room }
import ./snapshots { Change, Snapshot, in_id_order }
import ./versions { Version }

// The changes that are in any pile, and the longest of their delays.
pub data Piles { members: List<Int>, packets_missed: u32 }

// A pile is of removals that are linked, and too many for one packet. It leaves out those that are
// stuck, or that need anything but removals and repeats, since they may wait for good.
pub fn find(candidates: [Candidate], needs: Needs, room: Room) -> Piles? {
  if needs.releases.targets.is_empty() { return none }
  var all_removals = Tally {}
  for each in candidates {
    if each.action == :remove { all_removals = all_removals.plus(each.tally) }
  }

  if room.holds(all_removals) { return none }

  nodes = List.filled_by(candidates.size, i => i)
  is_held_up = needs.all.ancestors(candidates.map(each => {
    each.was_stuck or not (each.action == :remove or each.is_repeat)
  }))

  is_free = nodes.map(i => candidates[i].action == :remove and not is_held_up[i])
  links = needs.releases.filter_edges((from, edge) => is_free[from] and is_free[edge.target])
  linked = links.connected_components()
  var tallies = List.filled(linked.count, Tally {})
  for i, label in linked.labels { tallies[label] = tallies[label].plus(candidates[i].tally) }

  members = nodes.filter(i => is_free[i] and not room.holds(tallies[linked.labels[i]]))
  packets_missed = try members.map(i => candidates[i].packets_missed).max()
  Piles { members, packets_missed }
}

// An object whose creation was open while there was a pile. Older ones are never held back. Only
// so many of them can join the pile, and they include whatever its pieces refer to, such as a ship.
pub type Newcomer {
  id: Int,
  // How many packets have been sent since it was acknowledged.
  age: Int = 0,
  // Whether a pile has led to it. That's remembered, since the first cut ends the path from there.
  is_behind_pile: Bool = false,
}

// How far a newcomer's age may exceed the piles' delay. Without this, a queue wouldn't be cut until
// its dead had waited as long as its pieces live.
const extra_age = 128

pub data Cuts {
  // The changes that have to wait.
  held_back: List<Int> = [],
  // Keep these for the next packet.
  newcomers: List<Newcomer> = [],
}

// Holds back each change that would give a new reference to a newcomer behind a pile.
pub fn Piles.cuts(
  self,
  baseline: Snapshot,
  in_flight: [Version],
  changes: [Change],
  candidates: [Candidate],
  earlier: [Newcomer],
) -> Cuts {
  proved require in_id_order(changes)

  held = Copies.new(baseline, in_flight)
  behind = @lead_to(held, changes, candidates, earlier.filter(each => each.is_behind_pile))

  age_limit = Int(@packets_missed) + extra_age
  staying = earlier.filter(each => each.age < age_limit and baseline.has(each.id))
  var newcomers = staying.map(each => Newcomer { id: each.id, age: each.age + 1 })
  for change in changes {
    if change.action == :create { newcomers.push(Newcomer { id: change.object.id }) }
  }

  var held_back = List<Int>()
  for edit newcomer in newcomers {
    newcomer.is_behind_pile = behind.has(newcomer.id)
    i = snapshots.find_change(changes, newcomer.id) else continue
    if newcomer.is_behind_pile and held.would_gain_target(changes[i]) { held_back.push(i) }
  }

  Cuts { held_back, newcomers }
}

// Returns the ids that the piles and these newcomers lead to, in the player's copies or the
// world's.
fn Piles.lead_to(
  self,
  held: Copies,
  changes: [Change],
  candidates: [Candidate],
  known: [Newcomer],
) -> Set<Int> {
  proved require in_id_order(changes)

  graph.reachable(@members.map(i => changes[i].object.id) + known.map(each => each.id), id => {
    i = snapshots.find_change(changes, id) else return held.targets_of(id)
    all = held.targets_of(id) + targets(held.baseline.schema, changes[i].outcome())

    // An object that has long outlived its holder isn't feeding a pile.
    if @is_long_dead(candidates[i]) {
      all.filter(target => is_removed(changes, target))
    } else {
      all
    }
  })
}

fn Piles.is_long_dead(self, candidate: Candidate) -> Bool {
  candidate.action == :remove
    and (candidate.is_repeat or 2 * Int(candidate.packets_missed) >= @packets_missed)
}

fn is_removed(changes: [Change], id: Int) -> Bool {
  proved require in_id_order(changes)

  snapshots.find_change(changes, id) is some(i) and changes[i].action == :remove
}

// All the copies of objects that the player could hold. Those in flight have just their targets.
data Copies { baseline: read Snapshot, in_flight: Map<Int, List<Int>> }

fn Copies.new(baseline: Snapshot, versions: [Version]) -> Copies {
  from baseline

  var in_flight = Map<Int, List<Int>>()
  for version in versions {
    object = version.object() else continue
    in_flight.get_or_insert(version.id, []).extend(targets(baseline.schema, object))
  }

  Copies { baseline, in_flight }
}

fn Copies.targets_of(self, id: Int) -> List<Int> {
  var all = targets(@baseline.schema, @baseline.find(id))
  if @in_flight.get(id) is some(others) { all.extend(others) }
  all
}

// Whether the object has a copy, and the change refers to something that no copy does.
fn Copies.would_gain_target(self, change: Change) -> Bool {
  id = change.object.id
  if not @baseline.has(id) and not @in_flight.has(id) { return false }
  known = Set.of(@targets_of(id))
  targets(@baseline.schema, change.outcome()).any(target => not known.has(target))
}

fn targets(schema: Schema, held: Object?) -> List<Int> {
  object = held else return []
  schema.references_of(object.kind).map(field => object.values[field]).filter(id => id != no_object)
}
