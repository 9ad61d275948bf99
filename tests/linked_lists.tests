// Builds lists of objects that refer to their neighbors. The pieces are copies of the first one,
// with ids that count up from its own. Their references come after the values that it has.

import /core/samples { Thing }

// Which neighbors a piece refers to.
pub table Linking | has_older: Bool | has_newer: Bool {
  backward        | true            | false
  forward         | false           | true
  both            | true            | true
}

// Each piece gets two references, for the one before it and the one after.
pub fn pieces(first: Thing, count: Size, linking: Linking) -> List<Thing> {
  List.filled_by(count, i => {
    id = first.id + i
    older = if linking.has_older and i > 0 { id - 1 } else { 0 }
    newer = if linking.has_newer and i + 1 < count { id + 1 } else { 0 }
    Thing { id, kind: first.kind, values: first.values + [older, newer] }
  })
}

// Each piece gets one reference, to the one after it.
pub fn queue(first: Thing, count: Size) -> List<Thing> {
  List.filled_by(count, i => {
    id = first.id + i
    newer = if i + 1 < count { id + 1 } else { 0 }
    Thing { id, kind: first.kind, values: first.values + [newer] }
  })
}
