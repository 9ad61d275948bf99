// A small game that the tests share.

import ./objects { Object }
import ./schemas { FieldType, Kind, Schema }
import ./snapshots { Snapshot }
import ./versions { State, Version }

// An object that owns its values.
pub data Thing { id: Int, kind: Int, values: List<Int> }

pub const kinds: List<List<FieldType>> = [
  [:signed_bits(16), :unsigned_bits(1)],
  [:unsigned_bits(8), :reference, :reference],
  [],
  [:signed_bits(64), :unsigned_bits(63), :signed_bits(1), :unsigned_bits(5)],
]

pub fn rock(id: Int, x: Int = 0, is_lit: Int = 0) -> Thing {
  Thing { id, kind: 0, values: [x, is_lit] }
}

pub fn ship(id: Int, target: Int = 0, escort: Int = 0, heading: Int = 0) -> Thing {
  Thing { id, kind: 1, values: [heading, target, escort] }
}

pub fn marker(id: Int) -> Thing { Thing { id, kind: 2, values: [] } }

// Takes 18 bytes to create, where a rock or a ship at rest takes 2 or 3.
pub fn planet(id: Int) -> Thing {
  Thing { id, kind: 3, values: [Int.min_value(), 1 << 62, -1, 0] }
}

pub fn game_schema() -> Schema { Schema.new(kinds.map(fields => Kind { fields })) }

pub fn Thing.object(self) -> Object { Object { id: @id, kind: @kind, values: @values } }

pub fn world(tick: Int, things: [Thing]) -> Snapshot {
  Snapshot.new(game_schema(), tick, things.map(thing => thing.object()))
}

pub fn things_in(snapshot: Snapshot) -> List<Thing> {
  List.filled_by(snapshot.count(), position => {
    object = snapshot.object(position)
    Thing { id: object.id, kind: object.kind, values: object.values }
  })
}

pub fn with_id(things: [Thing], id: Int) -> Thing? { things.first_where(thing => thing.id == id) }

// What a packet in flight has done to an object.
pub fn sent(thing: Thing) -> Version {
  Version { tick: 1, id: thing.id, state: State { kind: thing.kind, values: thing.values } }
}

pub fn gone(id: Int) -> Version { Version { tick: 1, id, state: none } }

// A generated world is a list of sketches. With so few ids, two worlds share many of their objects.
pub type SmallId = Int where 1 <= it <= 12
pub type SketchKind = Int where 0 <= it <= 5
pub data Sketch { id: SmallId, kind: SketchKind, numbers: [Int; 4] }

// Makes a valid world from any sketches. Half of them are ships, since those have references.
pub fn things_from(sketches: [Sketch]) -> List<Thing> {
  var distinct = sketches.sorted_by(sketch => sketch.id)
  distinct.dedup_by(sketch => sketch.id)
  targets = [0] + distinct.map(sketch => Int(sketch.id))
  distinct.map(sketch => {
    [a, b, c, d] = sketch.numbers
    match sketch.kind {
      0 => rock(sketch.id, i16.wrap(a), b & 1)
      2 => marker(sketch.id)
      3 => Thing { id: sketch.id, kind: 3, values: [a, b & Int.max_value(), -(c & 1), d & 31] }
      else => {
        (target, escort) = (targets[a.floor_mod(targets.size)], targets[b.floor_mod(targets.size)])
        ship(sketch.id, target, escort, c & 255)
      }
    }
  })
}
