// A world as one player may see it. Other modules can't read a hidden object through a view.

import ./objects { Object }
import ./schemas { Schema }
import ./snapshots { Change, Snapshot }

// It isn't a snapshot, since a visible object may refer to a hidden one.
pub type View { world: read Snapshot, hidden: Set<Int> }

pub fn View.new(world: Snapshot, hidden: [Int] = []) -> View {
  from world

  View { world, hidden: Set.of(hidden) }
}

pub fn View.tick(self) -> Int { @world.tick() }

pub spec fn View.schema(self) -> Schema { @world.schema }

// What claims use in place of `find`.
pub spec fn View.get(self, id: Int) -> Object? {
  if @hidden.has(id) { none } else { @world.get(id) }
}

pub inline fn View.find(self, id: Int) -> Object? {
  claim result == @get(id)

  if @hidden.has(id) { none } else { @world.find(id) }
}

// Returns what it takes to turn a baseline into this view, in no particular order.
pub fn View.changes_since(self, baseline: Snapshot) -> List<Change> {
  proved require baseline.schema == @schema()

  var changes = baseline.changes_to(@world)
  if @hidden.is_empty() { return changes }

  changes.retain(change => not @hidden.has(change.object.id))
  for position in 0..baseline.count() {
    object = baseline.object(position)
    if @hidden.has(object.id) { changes.push(Change { action: :remove, position, object }) }
  }

  changes
}
