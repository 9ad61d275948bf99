// A world as one player may see it. Other modules can't read a hidden object through a view.

import ./fields { no_object }
import ./objects { Object }
import ./schemas { Schema }
import ./snapshots { Change, Snapshot }
import ./versions { Version }

// It isn't a snapshot, since a visible object may refer to a hidden one.
pub type View { world: read Snapshot, hidden: Set<Int> }

pub fn View.new(world: Snapshot, hidden: [Int] = []) -> View {
  from world

  View { world, hidden: Set.of(hidden) }
}

pub fn View.tick(self) -> Int { @world.tick() }

pub spec fn View.schema(self) -> Schema { @world.schema }

// What claims use in place of `find`.
pub spec fn View.get(self, id: Int) -> Object? {
  if @hidden.has(id) { none } else { @world.get(id) }
}

pub inline fn View.find(self, id: Int) -> Object? {
  claim result == @get(id)

  if @hidden.has(id) { none } else { @world.find(id) }
}

// Returns what it takes to turn a baseline into this view, in no particular order.
pub fn View.changes_since(self, baseline: Snapshot) -> List<Change> {
  proved require baseline.schema == @schema()

  var changes = baseline.changes_to(@world)
  if @hidden.is_empty() { return changes }

  changes.retain(change => not @hidden.has(change.object.id))
  for position in 0..baseline.count() {
    object = baseline.object(position)
    if @hidden.has(object.id) { changes.push(Change { action: :remove, position, object }) }
  }

  changes
}

// Returns the ids whose changes have to wait, since a visible object refers to a hidden one.
pub fn View.blocked_ids(self, baseline: Snapshot, in_flight: [Version]) -> Set<Int> {
  var blocked = Set<Int>()
  if @hidden.is_empty() { return blocked }

  for position in 0..@world.count() {
    object = @world.object(position)
    if @hidden.has(object.id) { continue }
    for target in @hidden_targets(object) {
      blocked.add(@which_waits(object.id, target, baseline.find(object.id)))
    }
  }

  for version in in_flight {
    object = @find(version.id) else continue
    for target in @hidden_targets(object) {
      blocked.add(@which_waits(object.id, target, version.object()))
    }
  }

  blocked
}

inline fn View.hidden_targets(self, object: Object) -> List<Int> {
  var targets = List<Int>()
  for field in @world.schema.references_of(object.kind) {
    target = object.values[field]
    if target != no_object and @hidden.has(target) { targets.push(target) }
  }

  targets
}

// If the player's copy of the holder has the reference too, its hidden target can't leave.
// Otherwise the holder can't be sent, since the player may not have the target.
fn View.which_waits(self, holder: Int, target: Int, held: Object?) -> Int {
  object = held else return holder
  references = @world.schema.references_of(object.kind)
  if references.any(field => object.values[field] == target) { target } else { holder }
}
