// The game that the worked examples share. It has small objects, each with three numbers and a
// reference, and large ones.

import /core/samples { Thing }
import /core/schemas { FieldType }
import /core/snapshots { Snapshot }
import /snappack { Encoded }
import ./games { Game }

const kinds: List<List<FieldType>> = [
  [:signed_bits(20), :signed_bits(20), :signed_bits(20), :reference],
  List.filled(20, :signed_bits(64)),
]

pub fn world(tick: Int, things: [Thing]) -> Snapshot { Game { kinds }.world(tick, things) }

pub fn small(id: Int, value: Int, target: Int = 0) -> Thing {
  Thing { id, kind: 0, values: [value, value, value, target] }
}

pub fn large(id: Int) -> Thing { Thing { id, kind: 1, values: List.filled(20, 1 << 61) } }

// Lists each deferred object's id, reason and delay.
pub fn reasons(sent: Encoded) -> Text {
  sent.deferred.map(each => "{each.id} {each.reason.name} {each.packets_missed}").join(", ")
}
