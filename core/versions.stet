// Works out what a player holds, or could hold, from a baseline and what packets have carried
// since. A list of versions is always in the order that they were sent.

import ./objects { Object }
import ./snapshots { Action, Change, Snapshot, has_change, in_id_order }
import ./views { View }

pub data State { kind: Int, values: List<Int> }

// What the packet of one tick left under an id. A removal leaves no state.
pub data Version { tick: Int, id: Int, state: State? }

pub spec fn Version.is_of(self, tick: Int, change: Change) -> Bool {
  @tick == tick and @id == change.object.id and @object() == change.outcome()
}

pub fn Version.of(tick: Int, change: Change) -> Version {
  claim result.is_of(tick, change)

  Object { id, kind, values } = change.object
  if change.action == :remove { return Version { tick, id, state: none } }
  Version { tick, id, state: State { kind, values } }
}

pub fn Version.object(self) -> Object? {
  state = try @state
  Object { id: @id, kind: state.kind, values: state.values }
}

pub spec fn carries(versions: [Version], id: Int) -> Bool {
  any version in versions { version.id == id }
}

pub spec fn gives(versions: [Version], id: Int, object: Object?) -> Bool {
  any version in versions { version.id == id and version.object() == object }
}

// Whether each object in `held` is as the baseline or some packet in flight has it. That's true of
// the player's world after any losses.
pub spec fn could_hold(baseline: Snapshot, in_flight: [Version], held: Snapshot) -> Bool {
  held.schema == baseline.schema and every id: Int {
    held.get(id) == baseline.get(id) or gives(in_flight, id, held.get(id))
  }
}

// Whether no reference would dangle if the objects that are carried became as they are in
// `current`.
pub spec fn can_take(held: Snapshot, carried: [Version], current: View) -> Bool {
  every id: Int {
    every target: Int {
      if copy_after(held, carried, current, id) is some(object)
          and object.refers_to(held.schema, target) {
        copy_after(held, carried, current, target) is not none
      }
    }
  }
}

pub spec fn copy_after(held: Snapshot, carried: [Version], current: View, id: Int) -> Object? {
  if carries(carried, id) { current.get(id) } else { held.get(id) }
}

// Whether some losses would leave the player's copy of an object different from the world's.
pub spec fn could_differ(baseline: Snapshot, in_flight: [Version], current: View, id: Int) -> Bool {
  baseline.get(id) != current.get(id)
    or any version in in_flight { version.id == id and version.object() != current.get(id) }
}

pub spec fn is_open(
  baseline: Snapshot,
  in_flight: [Version],
  current: View,
  change: Change,
) -> Bool {
  baseline.admits_from_sender(change)
    and change.outcome() == current.get(change.object.id)
    and could_differ(baseline, in_flight, current, change.object.id)
}

// Whether these are all the open changes, and no others.
pub spec fn are_open(
  baseline: Snapshot,
  in_flight: [Version],
  current: View,
  changes: [Change],
) -> Bool {
  in_id_order(changes)
    and (every change in changes { is_open(baseline, in_flight, current, change) })
    and every id: Int {
      if could_differ(baseline, in_flight, current, id) { has_change(changes, id) }
    }
}

// Whether a change is a withdrawal that depends only on its id and the baseline.
pub spec fn is_bare_withdrawal(baseline: Snapshot, change: Change) -> Bool {
  Object { id, kind, values } = change.object
  change.action == :remove
    and baseline.get(id) is none
    and change.position == baseline.position_for(id)
    and kind == 0
    and values.is_empty()
}

// Returns the differences that these versions make to a snapshot, in order of id.
pub fn changes_from(held: Snapshot, versions: [Version]) -> List<Change> {
  claim in_id_order(result)
  claim every change in result {
    change.outcome() != held.get(change.object.id)
      and gives(versions, change.object.id, change.outcome())
  }

  claim every version in versions {
    has_change(result, version.id) or gives(versions, version.id, held.get(version.id))
  }

  var changes = versions.map(version => change_to(held, version.id, version.object()))
  changes.reverse()
  keep_first_of_each(edit changes)
  changes.filter(change => change.outcome() != held.find(change.object.id))
}

// Returns a change for each object whose copy at the player could differ from the world's, in order
// of id. Each is relative to the baseline, so one that only undoes a version makes no difference to
// that.
pub fn open_changes(baseline: Snapshot, in_flight: [Version], current: View) -> List<Change> {
  proved require baseline.schema == current.schema()
  claim are_open(baseline, in_flight, current, result)
  claim every change in result {
    baseline.admits(change) or is_bare_withdrawal(baseline, change)
  }

  var changes = current.changes_since(baseline)
  for version in in_flight {
    object = current.find(version.id)
    if version.object() != object and baseline.find(version.id) == object {
      changes.push(change_to(baseline, version.id, object))
    }
  }

  keep_first_of_each(edit changes)
  changes
}

// Says of each change whether the player will have it if everything in flight arrives.
pub fn repeats_among(changes: [Change], in_flight: [Version]) -> List<Bool> {
  proved require in_id_order(changes)

  var repeats = List.filled(changes.size, false)
  for version in in_flight {
    i = snapshots.find_change(changes, version.id) else continue
    repeats[i] = version.object() == changes[i].outcome()
  }

  repeats
}

// Returns the change that leaves `outcome` under an id, even if that's there already.
fn change_to(held: Snapshot, id: Int, outcome: Object?) -> Change {
  claim result.object.id == (outcome?.id else id) and result.outcome() == outcome
  claim if outcome == held.get(id) { held.admits_from_sender(result) }

  (position, before) = (held.position_for(id), held.find(id))
  object = outcome else {
    last = before else Object { id, kind: 0, values: [] }
    return Change { action: :remove, position, object: last }
  }

  action: Action = match before {
    none => :create
    some(was) if was.kind == object.kind => :update
    some(_) => :replace
  }

  Change { action, position, object }
}

// Leaves one change for each id, in order of id.
fn keep_first_of_each(edit changes: List<Change>) {
  claim in_id_order(changes) and every change in changes { (old changes).has(change) }
  claim every change in old changes { has_change(changes, change.object.id) }

  changes.sort_by_int(change => change.object.id)
  changes.dedup_by(change => change.object.id)
}
