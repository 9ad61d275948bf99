// The slow encoder's packets, as FORMAT.md gives them. Each is a text of 0s and 1s.

import /core/samples { Thing }
import ./plain_worlds { Worlds }

fn length(number: i128) -> Int {
  if number == 0 { 0 } else { 1 + length(number / 2) }
}

fn bits(number: i128, count: Int) -> Text {
  if count == 0 { "" } else { "{number % 2}" + bits(number / 2, count - 1) }
}

fn positive(number: i128, width: Int) -> Text {
  bits(length(number) - 1, length(width - 1)) + bits(number, length(number) - 1)
}

fn natural(number: Int) -> Text { positive(number + 1, 64) }

fn Worlds.values(self, before: Thing?, after: Thing) -> Text {
  var text = ""
  for i, field in @game.kinds[after.kind] {
    width = match field {
      :unsigned_bits(n) | :signed_bits(n) => n
      :reference => 63
    }

    range = i128(1) << width
    earlier = if before is some(thing) { thing.values[i] } else { 0 }
    rise = (i128(after.values[i]) - earlier + range) % range
    code = if 2 * rise < range { 2 * rise } else { 2 * (range - rise) - 1 }
    text += if code == 0 { "0" } else { "1" + positive(code, width) }
  }

  text
}

fn Worlds.new_object(self, thing: Thing) -> Text {
  bits(thing.kind, length(@game.kinds.size - 1)) + @values(none, thing)
}

// The packet that has these objects' changes, without its checksum.
pub fn packet(worlds: Worlds, ids: [Int]) -> Text {
  ticks = natural(worlds.baseline_tick) + natural(worlds.tick - worlds.baseline_tick - 1)
  splits = List.filled_by(length(worlds.before.size) + 1, split => worlds.edits(ids, split))
  created = worlds.now.filter(thing => ids.has(thing.id) and worlds.was(thing.id) is none)
  creations = created.map(thing => natural(thing.id) + worlds.new_object(thing))
  edits = splits.sorted_by(text => text.size)[0]
  ticks + worlds.sender_parts(ids) + edits + natural(created.size) + creations.join("")
}

fn Worlds.sender_parts(self, ids: [Int]) -> Text {
  mark = @mark else return ""
  is_tracked = not ids.is_empty() or @unsettled_empty_packets < 64
  withdrawn = Set.of(ids).keys().sorted().filter(id => @was(id) is none and @becomes(id) is none)
  bits(mark, 32) + "{Int(is_tracked)}" + withdrawn.map(id => "1" + natural(id)).join("") + "0"
}

fn Worlds.edits(self, ids: [Int], split: Int) -> Text {
  var text = "", count = 0, high = 0
  for position, was in @before {
    if not ids.has(was.id) { continue }
    text += "0".repeat((position >> split) - high) + "1" + bits(position, split)
    text += match @becomes(was.id) {
      some(thing) if thing.kind == was.kind => "1" + @values(was, thing)
      some(thing) => "01" + @new_object(thing)
      none => "00"
    }

    (count, high) = (count + 1, position >> split)
  }

  if count == 0 { natural(0) } else { natural(count) + bits(split, 6) + text }
}

pub fn packet_size(worlds: Worlds, ids: [Int]) -> Int { packet(worlds, ids).size.ceil_div(8) + 4 }

pub fn fits(worlds: Worlds, ids: [Int], budget: Int) -> Bool { packet_size(worlds, ids) <= budget }

pub fn bits_of(bytes: [u8]) -> Text { bytes.map(byte => bits(byte, 8)).join("") }
