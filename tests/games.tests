// Draws whole games from a seed: a schema, and worlds of it whose ids may be of any size.

import random { Rng }
import /core/samples { Thing }
import /core/schemas { FieldType, Kind, Schema }
import /core/snapshots { Snapshot }

pub data Game { kinds: List<List<FieldType>> }

pub fn Game.world(self, tick: Int, things: [Thing]) -> Snapshot {
  schema = Schema.new(@kinds.map(fields => Kind { fields }))
  Snapshot.new(schema, tick, things.map(thing => thing.object()))
}

pub fn one_of(edit rng: Rng, choices: [Int]) -> Int { choices[rng.below(choices.size)] }

// Each length up to `width` bits is as likely as any other.
pub fn draw_number(edit rng: Rng, width: Int) -> Int {
  Int(rng.next() >> 1) >> (63 - rng.below(width + 1))
}

pub fn draw_game(edit rng: Rng) -> Game {
  kind_count = one_of(edit rng, [1, 2, 3, 4, 5, 9])
  Game { kinds: List.filled_by(kind_count, _ => draw_fields(edit rng)) }
}

fn draw_fields(edit rng: Rng) -> List<FieldType> {
  List.filled_by(rng.below(5), _ => {
    match rng.below(4) {
      0 => FieldType.unsigned_bits(1 + min(draw_number(edit rng, 7), 62))
      1 => :signed_bits(1 + min(draw_number(edit rng, 7), 63))
      else => :reference
    }
  })
}

// Returns a baseline's objects and a later world's, in order of id. Up to 16 of them differ, among
// as many as 300 that don't.
pub fn Game.draw_worlds(self, edit rng: Rng) -> (List<Thing>, List<Thing>) {
  id_width = one_of(edit rng, [6, 16, 63])
  count = 2 + rng.below(one_of(edit rng, [16, 24, 300]))
  ids = Set.of(List.filled_by(count, _ => max(1, draw_number(edit rng, id_width)))).keys()
  active = ids.first_items(16)
  still = @draw_things(edit rng, ids[active.size..], [])

  (old_share, new_share) = (rng.below(5), 1 + rng.below(4))
  before = @draw_things(edit rng, active.filter(_ => rng.below(4) < old_share), [])
  now = @draw_things(edit rng, active.filter(_ => rng.below(4) < new_share), before)
  ((still + before).sorted_by(thing => thing.id), (still + now).sorted_by(thing => thing.id))
}

// An object that's among the earlier ones tends to keep its kind and its values.
pub fn Game.draw_things(self, edit rng: Rng, ids: [Int], earlier: [Thing]) -> List<Thing> {
  ids.map(id => {
    was = if rng.chance(0.8) { earlier.first_where(thing => thing.id == id) } else { none }
    kind = was?.kind else rng.below(@kinds.size)
    var values = @kinds[kind].map(field => draw_value(edit rng, field, ids))
    if was is some(thing) {
      for i, value in thing.values {
        can_stay = @kinds[kind][i] != :reference or ids.has(value)
        if can_stay and rng.chance(0.5) { values[i] = value }
      }
    }

    Thing { id, kind, values }
  })
}

fn draw_value(edit rng: Rng, field: FieldType, ids: [Int]) -> Int {
  match field {
    :unsigned_bits(width) => draw_number(edit rng, width)
    :signed_bits(width) => draw_number(edit rng, width - 1) ^ -rng.below(2)
    :reference => if rng.chance(0.4) { 0 } else { one_of(edit rng, ids) }
  }
}
