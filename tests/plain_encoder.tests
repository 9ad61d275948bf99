// Compares the encoder with a slow one that's written from README.md, NOTES.md and FORMAT.md, and
// that shares no code with it. plain_sender.tests uses it too.

import random { Rng }
import /core/packets { decode }
import /core/samples { Sketch, Thing, kinds, ship, things_from }
import /core/selection { Reason }
import /snappack { Deferred, Encoded, Priority, encode }
import ./games { Game, draw_game, draw_number, one_of }

// What a packet leaves under an id.
pub data Update { id: Int, thing: Thing? }

pub data Worlds {
  game: Game = Game { kinds },
  before: List<Thing>,
  now: List<Thing>,
  baseline_tick: Int = 0,
  tick: Int = 1,
  // Only a sender has these.
  in_flight: List<Update> = [],
  mark: u32? = none,
  unsettled_empty_packets: Int = 0,
  // These are left out of `now`, whose objects may still refer to them.
  hidden: List<Int> = [],
}

fn Worlds.was(self, id: Int) -> Thing? { @before.first_where(thing => thing.id == id) }
pub fn Worlds.becomes(self, id: Int) -> Thing? { @now.first_where(thing => thing.id == id) }

// All that the player could hold under an id, oldest first.
fn Worlds.copies(self, id: Int) -> List<Thing?> {
  [@was(id)] + @in_flight.filter(it => it.id == id).map(it => it.thing)
}

// ---- The format, as a text of 0s and 1s ----

fn length(number: i128) -> Int {
  if number == 0 { 0 } else { 1 + length(number / 2) }
}

fn bits(number: i128, count: Int) -> Text {
  if count == 0 { "" } else { "{number % 2}" + bits(number / 2, count - 1) }
}

fn positive(number: i128, width: Int) -> Text {
  bits(length(number) - 1, length(width - 1)) + bits(number, length(number) - 1)
}

fn natural(number: Int) -> Text { positive(number + 1, 64) }

fn Worlds.values(self, before: Thing?, after: Thing) -> Text {
  var text = ""
  for i, field in @game.kinds[after.kind] {
    width = match field {
      :unsigned_bits(n) | :signed_bits(n) => n
      :reference => 63
    }

    range = i128(1) << width
    earlier = if before is some(thing) { thing.values[i] } else { 0 }
    rise = (i128(after.values[i]) - earlier + range) % range
    code = if 2 * rise < range { 2 * rise } else { 2 * (range - rise) - 1 }
    text += if code == 0 { "0" } else { "1" + positive(code, width) }
  }

  text
}

fn Worlds.new_object(self, thing: Thing) -> Text {
  bits(thing.kind, length(@game.kinds.size - 1)) + @values(none, thing)
}

// The packet that has these objects' changes, without its checksum.
fn Worlds.packet(self, ids: [Int]) -> Text {
  ticks = natural(@baseline_tick) + natural(@tick - @baseline_tick - 1)
  splits = List.filled_by(length(@before.size) + 1, split => @edits(ids, split))
  created = @now.filter(thing => ids.has(thing.id) and @was(thing.id) is none)
  creations = created.map(thing => natural(thing.id) + @new_object(thing))
  edits = splits.sorted_by(text => text.size)[0]
  ticks + @sender_parts(ids) + edits + natural(created.size) + creations.join("")
}

fn Worlds.sender_parts(self, ids: [Int]) -> Text {
  mark = @mark else return ""
  is_tracked = not ids.is_empty() or @unsettled_empty_packets < 64
  withdrawn = Set.of(ids).keys().sorted().filter(id => @was(id) is none and @becomes(id) is none)
  bits(mark, 32) + "{Int(is_tracked)}" + withdrawn.map(id => "1" + natural(id)).join("") + "0"
}

fn Worlds.edits(self, ids: [Int], split: Int) -> Text {
  var text = "", count = 0, high = 0
  for position, was in @before {
    if not ids.has(was.id) { continue }
    text += "0".repeat((position >> split) - high) + "1" + bits(position, split)
    text += match @becomes(was.id) {
      some(thing) if thing.kind == was.kind => "1" + @values(was, thing)
      some(thing) => "01" + @new_object(thing)
      none => "00"
    }

    (count, high) = (count + 1, position >> split)
  }

  if count == 0 { natural(0) } else { natural(count) + bits(split, 6) + text }
}

pub fn Worlds.packet_size(self, ids: [Int]) -> Int { @packet(ids).size.ceil_div(8) + 4 }

fn Worlds.fits(self, ids: [Int], budget: Int) -> Bool { @packet_size(ids) <= budget }

// ---- The choice of changes ----

// The numbers of an object's fields that refer to `target`.
fn Worlds.references(self, thing: Thing?, target: Int) -> List<Int> {
  Thing { kind, values, .. } = thing else return []
  fields = List.filled_by(values.size, i => i)
  fields.filter(i => @game.kinds[kind][i] == :reference and values[i] == target)
}

fn Worlds.refers(self, thing: Thing?, target: Int) -> Bool {
  not @references(thing, target).is_empty()
}

// The copies that aren't of the object that has this id now.
fn Worlds.strangers(self, id: Int) -> List<Thing?> {
  @copies(id).filter(held => held?.kind != @becomes(id)?.kind)
}

fn Worlds.needs(self, id: Int, other: Int) -> Bool {
  arrives = @becomes(other) is not none and not @strangers(other).is_empty()
  (@refers(@becomes(id), other) and arrives) or @needs_release(id, other)
}

// Whether an object leaves, and the other has to let go of it.
fn Worlds.needs_release(self, id: Int, other: Int) -> Bool {
  @strangers(id).any(held => held is not none) and @copies(other).any(held => {
    is_same = held?.kind == @becomes(other)?.kind
    kept = if is_same { @references(@becomes(other), id) } else { List<Int>() }
    @references(held, id).any(field => not kept.has(field))
  })
}

// Whether a change could give the player a reference to a hidden object, or take away its target.
pub fn Worlds.is_blocked(self, id: Int) -> Bool {
  adds_reference = @hidden.any(target => {
    @refers(@becomes(id), target) and @copies(id).any(held => not @refers(held, target))
  })

  is_target = @hidden.has(id)
    and @now.any(it => @refers(it, id) and @copies(it.id).any(held => @refers(held, id)))
  adds_reference or is_target
}

pub fn Worlds.changed(self) -> List<Int> {
  differing = @before.filter(it => not @now.has(it)) + @now.filter(it => not @before.has(it))
  outdated = @in_flight.filter(it => it.thing != @becomes(it.id))
  Set.of(differing.map(it => it.id) + outdated.map(it => it.id)).keys().sorted()
}

// What the plain encoder knows of one change. The lists hold ids.
data Plan {
  is_repeat: Bool,
  missed: Int,
  urgency: Int,
  direct_needs: List<Int>,
  // Those of its direct needs that let go of it.
  releases: List<Int>,
  // Itself, and all that it needs at any distance.
  needs: List<Int> = [],
  // Those of its needs that need it too.
  cycle: List<Int> = [],
  // Why it waits, if it does.
  reason: Reason = :no_room,
  // The changes whose urgency it has. There are several if they tie.
  lenders: List<Int> = [],
}

type Plans = Map<Int, Plan>

// Whether the player sees an object, or could be holding it.
pub fn Worlds.could_know(self, id: Int) -> Bool {
  @becomes(id) is not none or @copies(id).any(held => held is not none)
}

fn Worlds.level(self, id: Int, priorities: [Priority]) -> Int {
  highest = priorities.filter(it => @could_know(it.id)).map(it => it.level).max() else 0
  listed = priorities.filter(it => it.id == id).map(it => it.level).max()
  listed else if @becomes(id) is none { highest } else { 0 }
}

fn Worlds.plans(self, request: Request) -> Plans {
  ids = @changed()
  var plans = Map.of(ids, id => {
    is_repeat = @in_flight.last_where(it => it.id == id) == Update { id, thing: @becomes(id) }
    var missed = request.missed(id), urgency = (@level(id, request.priorities) + 1) * (missed + 1)

    // A repeat's urgency and delay only count against other repeats.
    if is_repeat { (missed, urgency) = (0, urgency - (1 << 60)) }
    direct_needs = ids.filter(other => @needs(id, other))
    releases = ids.filter(other => @needs_release(id, other))
    (id, Plan { is_repeat, missed, urgency, direct_needs, releases })
  })

  for id in ids { plans[id].needs = closure(plans, id) }
  for id in ids {
    plans[id].cycle = plans[id].needs.filter(it => plans[it].needs.has(id))
  }

  too_large = ids.filter(id => not @fits(plans[id].cycle, request.budget))
  impossible = too_large + ids.filter(id => @is_blocked(id))
  for id in ids {
    if plans[id].needs.any(it => impossible.has(it)) { plans[id].reason = :blocked }
    if too_large.has(id) { plans[id].reason = :too_large }
  }

  for id in ids {
    cycle = plans[id].cycle
    is_large = 2 * @packet_size(cycle) > request.budget
    must_hurry = is_large and delay(plans, id) > 0 and cycle.count(it => @was(it) is not none) > 1
    if must_hurry and plans[id].missed == delay(plans, id) { plans[id].urgency = Int.max_value() }
  }

  // A change has more needs than any that it needs outside its cycle, so it comes before them.
  for id in ids.sorted_by(it => -plans[it].needs.size) { plans[id].lenders = lenders(plans, id) }
  plans
}

fn closure(plans: Plans, id: Int) -> List<Int> {
  var found: List<Int> = [id], done = 0
  while found.get(done) is some(next) {
    for need in plans[next].direct_needs { found.push_unique(need) }
    done += 1
  }

  found
}

fn delay(plans: Plans, id: Int) -> Int { plans[id].cycle.map(it => plans[it].missed).max() else 0 }

fn lenders(plans: Plans, id: Int) -> List<Int> {
  cycle = plans[id].cycle
  possible = plans.values().filter(plan => plan.reason == :no_room)
  needy = possible.filter(plan => plan.direct_needs.any(it => cycle.has(it)))
  offered = needy.flat_map(it => it.lenders)
  earned = offered.filter(it => 2 * delay(plans, id) >= plans[it].missed)
  leaving = possible.filter(plan => plan.releases.any(it => cycle.has(it)))
  held = cycle + earned + leaving.flat_map(it => it.lenders)
  held.filter(it => held.all(other => plans[it].urgency >= plans[other].urgency))
}

fn only_repeats(plans: Plans, id: Int) -> Bool { plans[id].cycle.all(it => plans[it].is_repeat) }

// Lower turns come first.
fn turn(plans: Plans, id: Int) -> (Bool, Int, Bool) {
  plan = plans[id]
  is_lent = not plan.lenders.any(it => plan.cycle.has(it))
  (only_repeats(plans, id), -plans[plan.lenders[0]].urgency, is_lent)
}

// The changes that may jump the queue. There are several if they tie.
fn Worlds.leaders(self, plans: Plans, budget: Int) -> List<Int> {
  possible = plans.keys().filter(id => plans[id].reason != :blocked)
  fitting = possible.filter(id => not only_repeats(plans, id) and @fits(plans[id].needs, budget))
  oldest = fitting.filter(id => fitting.all(other => delay(plans, id) >= delay(plans, other)))
  oldest.filter(id => oldest.all(other => turn(plans, id) <= turn(plans, other)))
}

fn Worlds.fill(self, plans: Plans, order: [Int], budget: Int) -> List<Int> {
  var packed = Set<Int>()
  for id in order {
    if plans[id].reason == :blocked { continue }
    if @fits(packed.keys() + plans[id].needs, budget) { packed.extend(plans[id].needs) }
  }

  packed.keys().sorted()
}

// ---- The comparison ----

pub data Request { priorities: List<Priority>, waiting: List<Deferred>, budget: Int }

fn Request.missed(self, id: Int) -> Int {
  @waiting.first_where(it => it.id == id)?.packets_missed else 0
}

fn bits_of(bytes: [u8]) -> Text { bytes.map(byte => bits(byte, 8)).join("") }

// Checks the packet and the deferred objects, and returns the ids that were sent.
pub fn Worlds.check(
  self,
  request: Request,
  may_jump: Bool,
  encoded: Encoded,
  is_full: Bool = false,
) -> List<Int> {
  plans = @plans(request)
  sent = plans.keys().filter(id => not encoded.deferred.any(it => it.id == id))

  // Changes that share a turn may go in any order. If some order gives the encoder's choice, then
  // so does the one that has its choices first.
  order = plans.keys().sorted_by(id => (turn(plans, id), not sent.has(id)))
  leaders = if may_jump { @leaders(plans, request.budget) } else { List<Int>() }
  orders = if leaders.is_empty() { [order] } else { leaders.map(id => [id] + order) }
  if is_full {
    expect sent.is_empty()
  } else {
    expect orders.any(ids => @fill(plans, ids, request.budget) == sent)
  }

  left_out = plans.keys().filter(id => not sent.has(id))
  expect encoded.deferred == left_out.map(id => {
    (reason, added) = if plans[id].is_repeat {
      (Reason.in_flight, 0)
    } else {
      (plans[id].reason, 1)
    }

    Deferred { id, packets_missed: u32(request.missed(id) + added), reason }
  })

  expected = @packet(sent)
  body = encoded.packet[..encoded.packet.size - 4]
  expect bits_of(body) == expected.pad_end(expected.size.round_up(8), '0')
  sent
}

fn Worlds.compare_encoders(self, request: Request) {
  (baseline, current) = (@game.world(@baseline_tick, @before), @game.world(@tick, @now))
  encoded = encode(baseline, request.waiting, current, request.priorities, request.budget)
  sent = @check(request, @baseline_tick / 128 != @tick / 128, encoded)

  held = @before.filter(it => not sent.has(it.id)) + @now.filter(it => sent.has(it.id))
  expect encoded.state == @game.world(@tick, held)
  expect decode(baseline, encoded.packet).snapshot == encoded.state
}

// The ids from 1 up have these levels and delays.
fn request_for(levels: [u8], missed: [u8], budget: Int) -> Request {
  priorities = List.filled_by(levels.size, i => Priority { id: i + 1, level: levels[i] })
  waiting = List.filled_by(missed.size, i => {
    Deferred { id: i + 1, packets_missed: missed[i], reason: :no_room }
  })

  Request { priorities, waiting, budget }
}

test "the encoder chooses and writes what the plain version does" (
  before: List<Sketch>,
  now: List<Sketch>,
  levels: [u8; 12],
  missed: [u8; 12],
  spare_bytes: u8,
) {
  worlds = Worlds { before: things_from(before), now: things_from(now) }
  worlds.compare_encoders(request_for(levels, missed, 7 + Int(spare_bytes) % 40))
}

// Ships 1 and 2 both have an urgency of 60, but only the fresher one's loan can reach ship 4.
test "a need passes on each of two loans that tie" {
  now = [ship(1, target: 3), ship(2, target: 3), ship(3, target: 4), ship(4), ship(5)]
  budget = each(7..20)
  request = each(
    request_for([59, 5, 0, 0, 9], [0, 9, 9, 0, 0], budget),
    request_for([5, 59, 0, 0, 9], [9, 0, 9, 0, 0], budget),
  )

  Worlds { before: [], now }.compare_encoders(request)
}

// Narrow levels and delays make ties common. An id may have no priority, or several.
fn Worlds.draw_request(self, edit rng: Rng) -> Request {
  ids = @changed()
  (level_width, delay_width) = (one_of(edit rng, [2, 5, 16]), one_of(edit rng, [2, 4, 31]))
  var listed = (ids + ids + [7]).filter(_ => rng.chance(0.5))
  rng.shuffle(edit listed)
  priorities = listed.map(id => Priority { id, level: u16(draw_number(edit rng, level_width)) })
  waiting = ids.filter(_ => rng.chance(0.8)).map(id => {
    Deferred { id, packets_missed: u32(draw_number(edit rng, delay_width)), reason: :no_room }
  })

  (least, most) = (@packet_size([]), @packet_size(ids))
  Request { priorities, waiting, budget: least + rng.below(most - least + 1) }
}

test "they agree for any schema, ids and ticks, and on which change jumps the queue" (seed: Int) {
  for round in 0..10 {
    var rng = random.stream(seed, round)
    game = draw_game(edit rng)
    (before, now) = game.draw_worlds(edit rng)
    baseline_tick = draw_number(edit rng, 62)
    tick = baseline_tick + 1 + draw_number(edit rng, 12)
    worlds = Worlds { game, before, now, baseline_tick, tick }
    worlds.compare_encoders(worlds.draw_request(edit rng))
  }
}
