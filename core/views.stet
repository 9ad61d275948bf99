// A world as one player may see it. Other modules can't read a hidden object through a view.

import ./fields { no_object }
import ./objects { Object, references_are_listed }
import ./schemas { Schema }
import ./snapshots { Change, Snapshot, has_change }
import ./versions { Version }

// It isn't a snapshot, since a visible object may refer to a hidden one.
pub type View { world: read Snapshot, hidden: Set<Int> }

pub fn View.new(world: Snapshot, hidden: [Int] = []) -> View {
  from world
  claim every id: Int {
    result.get(id) == if hidden.has(id) { none } else { world.get(id) }
  }

  View { world, hidden: Set.of(hidden) }
}

pub fn View.tick(self) -> Int { @world.tick() }

pub spec fn View.schema(self) -> Schema { @world.schema }

// What claims use in place of `find`.
pub spec fn View.get(self, id: Int) -> Object? {
  if @hidden.has(id) { none } else { @world.get(id) }
}

// Whether two views differ at most in their hidden objects.
pub spec fn View.looks_like(self, other: View) -> Bool {
  @schema() == other.schema() and @tick() == other.tick() and every id: Int {
    @get(id) == other.get(id) and @hidden.has(id) == other.hidden.has(id)
  }
}

pub inline fn View.find(self, id: Int) -> Object? {
  claim result == @get(id)

  if @hidden.has(id) { none } else { @world.find(id) }
}

pub spec fn View.differs_by(self, baseline: Snapshot, change: Change) -> Bool {
  id = change.object.id
  baseline.admits(change) and change.outcome() == @get(id) and baseline.get(id) != @get(id)
}

// Returns what it takes to turn a baseline into this view, in no particular order.
pub fn View.changes_since(self, baseline: Snapshot) -> List<Change> {
  proved require baseline.schema == @schema()
  claim every change in result { @differs_by(baseline, change) }
  claim every id: Int { baseline.get(id) == @get(id) or has_change(result, id) }

  var changes = baseline.changes_to(@world)
  if @hidden.is_empty() { return changes }

  changes.retain(change => not @hidden.has(change.object.id))
  for position in 0..baseline.count() {
    invariant every id: Int {
      @hidden.has(id) or baseline.get(id) == @get(id) or has_change(changes, id)
    }

    invariant every done in baseline.objects()[..position] {
      if @hidden.has(done.id) { has_change(changes, done.id) }
    }

    object = baseline.object(position)
    if @hidden.has(object.id) { changes.push(Change { action: :remove, position, object }) }
  }

  changes
}

pub spec fn View.has_hidden_target(self, holder: Int, target: Int) -> Bool {
  @get(holder) is some(object) and object.refers_to(@schema(), target) and @hidden.has(target)
}

// A visible object's target is visible too, or else hidden.
pub proof fn targets_are_in_the_world(view: View, holder: Int, target: Int) {
  claim if view.get(holder) is some(object) and object.refers_to(view.schema(), target) {
    view.get(target) is not none or view.has_hidden_target(holder, target)
  }
}

// Whether a change has to wait in case the player has this copy of the holder.
pub spec fn View.blocks(self, holder: Int, held: Object?, id: Int) -> Bool {
  (@has_hidden_target(holder, id) and has_reference(@schema(), held, id))
    or (id == holder and any target: Int {
      @has_hidden_target(holder, target) and not has_reference(@schema(), held, target)
    })
}

// Unlike `refers_to`, this doesn't ask whether the object fits the schema.
pub spec fn has_reference(schema: Schema, held: Object?, target: Int) -> Bool {
  held is some(object)
    and 0 <= object.kind < schema.kind_count()
    and any field in schema.references_of(object.kind) { object.values.get(field) == target }
}

pub spec fn View.is_blocked(self, baseline: Snapshot, in_flight: [Version], id: Int) -> Bool {
  (any holder: Int { @blocks(holder, baseline.get(holder), id) })
    or any version in in_flight { @blocks(version.id, version.object(), id) }
}

// Says of each change whether it has to wait, since a visible object refers to a hidden one.
pub fn View.blocked_among(
  self,
  changes: [Change],
  baseline: Snapshot,
  in_flight: [Version],
) -> List<Bool> {
  claim result.size == changes.size
  claim every i, change in changes {
    result[i] == @is_blocked(baseline, in_flight, change.object.id)
  }

  ids = @blocked_ids(baseline, in_flight)
  changes.map(change => ids.has(change.object.id))
}

fn View.blocked_ids(self, baseline: Snapshot, in_flight: [Version]) -> Set<Int> {
  claim every id: Int { result.has(id) == @is_blocked(baseline, in_flight, id) }

  var blocked = Set<Int>()
  if @hidden.is_empty() { return blocked }

  for position in 0..@world.count() {
    invariant every id: Int {
      blocked.has(id)
        == any done in @world.objects()[..position] { @blocks(done.id, baseline.get(done.id), id) }
    }

    object = @world.object(position)
    if @hidden.has(object.id) { continue }
    if @refers_to_hidden(object) { @add_blocked(edit blocked, object, baseline.find(object.id)) }
  }

  for seen, version in in_flight {
    invariant every id: Int {
      blocked.has(id) == @is_blocked(baseline, in_flight[..seen], id)
    }

    if @find(version.id) is some(object) { @add_blocked(edit blocked, object, version.object()) }
  }

  blocked
}

inline fn View.refers_to_hidden(self, holder: Object) -> Bool {
  proved require @get(holder.id) == holder
  claim result or every target: Int { not @has_hidden_target(holder.id, target) }

  @world.schema.references_of(holder.kind).any(field => @hides(holder.values[field]))
}

inline fn View.hides(self, target: Int) -> Bool { target != no_object and @hidden.has(target) }

// If the player's copy of the holder has a reference too, its hidden target can't leave. Otherwise
// the holder can't be sent, since the player may not have the target.
fn View.add_blocked(self, edit blocked: Set<Int>, holder: Object, held: Object?) {
  proved require @get(holder.id) == holder
  claim every id: Int {
    blocked.has(id) == ((old blocked).has(id) or @blocks(holder.id, held, id))
  }

  proof references_are_listed(holder, @schema())
  schema = @world.schema
  references = schema.references_of(holder.kind)
  for seen, field in references {
    invariant every id: Int {
      blocked.has(id)
        == ((old blocked).has(id) or any done in references[..seen] {
          other = holder.values[done]
          @hides(other) and id == if has_reference(schema, held, other) { other } else { holder.id }
        })
    }

    target = holder.values[field]
    if not @hides(target) { continue }
    is_held = held is some(object)
      and schema.references_of(object.kind).any(each => object.values[each] == target)
    prove is_held == has_reference(schema, held, target)
    blocked.add(if is_held { target } else { holder.id })
  }
}
