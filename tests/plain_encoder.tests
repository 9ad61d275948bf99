// Compares the encoder with a slow one that's written from README.md and FORMAT.md, and that shares
// no code with it.

import /core/samples { Sketch, Thing, kinds, things_from, world }
import /snappack { Deferred, Priority, encode }

// ---- The format, as a text of 0s and 1s ----

fn length(number: i128) -> Int {
  if number == 0 { 0 } else { 1 + length(number / 2) }
}

fn bits(number: i128, count: Int) -> Text {
  if count == 0 { "" } else { "{number % 2}" + bits(number / 2, count - 1) }
}

fn positive(number: i128, width: Int) -> Text {
  bits(length(number) - 1, length(width - 1)) + bits(number, length(number) - 1)
}

fn natural(number: Int) -> Text { positive(number + 1, 64) }

fn values(before: Thing?, after: Thing) -> Text {
  var text = ""
  for i, field in kinds[after.kind] {
    width = match field {
      :unsigned_bits(n) | :signed_bits(n) => n
      :reference => 63
    }

    range = i128(1) << width
    earlier = if before is some(thing) { thing.values[i] } else { 0 }
    rise = (i128(after.values[i]) - earlier + range) % range
    code = if 2 * rise < range { 2 * rise } else { 2 * (range - rise) - 1 }
    text += if code == 0 { "0" } else { "1" + positive(code, width) }
  }

  text
}

data Worlds { before: List<Thing>, now: List<Thing> }

fn Worlds.was(self, id: Int) -> Thing? { @before.first_where(thing => thing.id == id) }
fn Worlds.becomes(self, id: Int) -> Thing? { @now.first_where(thing => thing.id == id) }

// The packet from tick 0 to tick 1 that has these objects' changes, without its checksum.
fn Worlds.packet(self, ids: [Int]) -> Text {
  edits = List.filled_by(5, split => @edits(ids, split)).sorted_by(text => text.size)[0]
  created = @now.filter(thing => ids.has(thing.id) and @was(thing.id) is none)
  creations = created.map(thing => natural(thing.id) + bits(thing.kind, 2) + values(none, thing))
  natural(0) + natural(0) + edits + natural(created.size) + creations.join("")
}

fn Worlds.edits(self, ids: [Int], split: Int) -> Text {
  var text = "", count = 0, high = 0
  for position, was in @before {
    if not ids.has(was.id) { continue }
    text += "0".repeat((position >> split) - high) + "1" + bits(position, split)
    text += match @becomes(was.id) {
      some(thing) if thing.kind == was.kind => "1" + values(was, thing)
      some(thing) => "01" + bits(thing.kind, 2) + values(none, thing)
      none => "00"
    }

    (count, high) = (count + 1, position >> split)
  }

  if count == 0 { natural(0) } else { natural(count) + bits(split, 6) + text }
}

fn Worlds.fits(self, ids: [Int], budget: Int) -> Bool {
  @packet(ids).size.ceil_div(8) + 4 <= budget
}

// ---- The choice of changes ----

fn reference(thing: Thing?, field: Int) -> Int {
  if thing is some(ship) and ship.kind == 1 { ship.values[field] } else { 0 }
}

fn Worlds.comes_or_goes(self, id: Int) -> Bool { @was(id)?.kind != @becomes(id)?.kind }

fn Worlds.needs(self, id: Int, other: Int) -> Bool {
  [1, 2].any(field => {
    refers = reference(@becomes(id), field) == other
    is_released = reference(@was(other), field) == id and reference(@becomes(other), field) != id
    (refers and @comes_or_goes(other)) or (is_released and @comes_or_goes(id))
  })
}

// A change, and all that it needs at any distance.
fn Worlds.closure(self, id: Int) -> List<Int> {
  var found: List<Int> = [id]
  while all_ids.first_where(other => not found.has(other) and found.any(it => @needs(it, other)))
      is some(more) {
    found.push(more)
  }

  found
}

const all_ids = List.filled_by(12, i => i + 1)

fn bits_of(bytes: [u8]) -> Text { bytes.map(byte => bits(byte, 8)).join("") }

// Changes that share an urgency may go in either order, so this judges each of the encoder's
// choices, and doesn't make a single choice of its own.
test "the encoder writes what the plain version does, and defers only what it must" (
  before: List<Sketch>,
  now: List<Sketch>,
  levels: [u8; 13],
  missed: [u8; 13],
  spare_bytes: u8,
) {
  worlds = Worlds { before: things_from(before), now: things_from(now) }
  budget = 7 + Int(spare_bytes) % 40
  priorities = all_ids.map(id => Priority { id, level: levels[id] })
  waiting = all_ids.map(id => Deferred { id, packets_missed: missed[id], reason: :no_room })
  encoded = encode(world(0, worlds.before), waiting, world(1, worlds.now), priorities, budget)

  changed = all_ids.filter(id => worlds.was(id) != worlds.becomes(id))
  sent = changed.filter(id => not encoded.deferred.any(each => each.id == id))
  expected = worlds.packet(sent)
  body = encoded.packet[..encoded.packet.size - 4]
  expect bits_of(body) == expected.pad_end(expected.size.round_up(8), '0')

  needed = List.filled_by(13, id => if changed.has(id) { worlds.closure(id) } else { [] })
  cycle = List.filled_by(13, id => needed[id].filter(other => needed[other].has(id)))
  possible = changed.filter(id => needed[id].all(other => worlds.fits(cycle[other], budget)))
  urgency = List.filled_by(13, id => (Int(levels[id]) + 1) * (Int(missed[id]) + 1))
  lenders = List.filled_by(13, id => possible.filter(other => needed[other].has(id)))

  best_loan = List.filled_by(13, id => {
    delay = cycle[id].map(member => Int(missed[member])).max() else 0
    willing = lenders[id].filter(lender => 2 * delay >= missed[lender])
    willing.map(lender => urgency[lender]).max() else 0
  })

  // A change may have gone in its own turn, or along with one that needs it.
  most_urgency = List.filled_by(13, id => {
    lenders[id].filter(other => sent.has(other)).map(other => best_loan[other]).max() else 0
  })

  // It's sure of the best loan if every change on the way to it has waited half as long.
  least_urgency = List.filled_by(13, id => {
    best = lenders[id].map(lender => urgency[lender]).max() else 0
    is_reached = lenders[id].filter(lender => urgency[lender] == best).all(lender => {
      between = needed[lender].filter(other => needed[other].has(id))
      between.all(other => 2 * Int(missed[other]) >= missed[lender])
    })

    if is_reached { best } else { urgency[id] }
  })

  expect sent.all(id => needed[id].all(other => sent.has(other)))
  for left in encoded.deferred {
    id = left.id
    expect left.packets_missed == Int(missed[id]) + 1
    expect (left.reason == :too_large) == not worlds.fits(cycle[id], budget)
    expect (left.reason == :no_room) == possible.has(id)

    // With all that it needs, it doesn't fit beside the changes that are at least as urgent.
    ahead = sent.filter(other => most_urgency[other] >= least_urgency[id])
    expect not worlds.fits(ahead + needed[id], budget)
  }
}
