// The game that the worked examples share. It has small objects, each with three numbers and a
// reference, and large ones.

import /core/samples { Thing }
import /core/schemas { FieldType }
import /core/snapshots { Snapshot }
import /snappack { Encoded }
import ./games { Game }

const kinds: List<List<FieldType>> = [
  [:signed_bits(20), :signed_bits(20), :signed_bits(20), :reference],
  List.filled(20, :signed_bits(64)),
]

pub fn world(tick: Int, things: [Thing]) -> Snapshot { Game { kinds }.world(tick, things) }

// The same, in a schema that has no large kind.
pub fn small_world(tick: Int, things: [Thing]) -> Snapshot {
  Game { kinds: kinds[..1] }.world(tick, things)
}

pub fn small(id: Int, value: Int, target: Int = 0) -> Thing {
  Thing { id, kind: 0, values: [value, value, value, target] }
}

pub fn large(id: Int) -> Thing { Thing { id, kind: 1, values: List.filled(20, 1 << 61) } }

// Lists each deferred object's id, reason and delay.
pub fn reasons(sent: Encoded) -> Text {
  sent.deferred.map(each => "{each.id} {each.reason.name} {each.packets_missed}").join(", ")
}

// Adds up the packets' sizes, and their checksums. That pins every byte, and so the order of ties,
// which the slow models leave open.
pub fn size_and_checksum_sums(packets: [List<u8>]) -> (Int, Int) {
  (
    packets.sum(packet => packet.size),
    packets.sum(packet => Int(packet.load_le32(packet.size - 4))),
  )
}
