// Compares the encoder with a slow one that's written from README.md, NOTES.md and FORMAT.md, and
// that shares no code with it. plain_sender.tests uses it too.

import random { Rng }
import /core/packets { decode }
import /core/samples { Sketch, Thing, kinds, ship, things_from, with_id }
import /core/selection { Reason }
import /snappack { Deferred, Encoded, Priority, encode }
import ./games { Game, draw_game, draw_number, one_of }

// What a packet leaves under an id.
pub data Update { id: Int, thing: Thing? }

pub data Worlds {
  game: Game = Game { kinds },
  before: List<Thing>,
  now: List<Thing>,
  baseline_tick: Int = 0,
  tick: Int = 1,
  // Only a sender has these.
  in_flight: List<Update> = [],
  mark: u32? = none,
  unsettled_empty_packets: Int = 0,
  // These are left out of `now`, whose objects may still refer to them.
  hidden: List<Int> = [],
  // These wait so as to cut a queue.
  held_back: List<Int> = [],
}

pub fn Worlds.was(self, id: Int) -> Thing? { with_id(@before, id) }
pub fn Worlds.becomes(self, id: Int) -> Thing? { with_id(@now, id) }

// All that the player could hold under an id, oldest first.
pub fn Worlds.copies(self, id: Int) -> List<Thing?> {
  [@was(id)] + @in_flight.filter(it => it.id == id).map(it => it.thing)
}

// ---- The format, as a text of 0s and 1s ----

fn length(number: i128) -> Int {
  if number == 0 { 0 } else { 1 + length(number / 2) }
}

fn bits(number: i128, count: Int) -> Text {
  if count == 0 { "" } else { "{number % 2}" + bits(number / 2, count - 1) }
}

fn positive(number: i128, width: Int) -> Text {
  bits(length(number) - 1, length(width - 1)) + bits(number, length(number) - 1)
}

fn natural(number: Int) -> Text { positive(number + 1, 64) }

fn Worlds.values(self, before: Thing?, after: Thing) -> Text {
  var text = ""
  for i, field in @game.kinds[after.kind] {
    width = match field {
      :unsigned_bits(n) | :signed_bits(n) => n
      :reference => 63
    }

    range = i128(1) << width
    earlier = if before is some(thing) { thing.values[i] } else { 0 }
    rise = (i128(after.values[i]) - earlier + range) % range
    code = if 2 * rise < range { 2 * rise } else { 2 * (range - rise) - 1 }
    text += if code == 0 { "0" } else { "1" + positive(code, width) }
  }

  text
}

fn Worlds.new_object(self, thing: Thing) -> Text {
  bits(thing.kind, length(@game.kinds.size - 1)) + @values(none, thing)
}

// The packet that has these objects' changes, without its checksum.
fn Worlds.packet(self, ids: [Int]) -> Text {
  ticks = natural(@baseline_tick) + natural(@tick - @baseline_tick - 1)
  splits = List.filled_by(length(@before.size) + 1, split => @edits(ids, split))
  created = @now.filter(thing => ids.has(thing.id) and @was(thing.id) is none)
  creations = created.map(thing => natural(thing.id) + @new_object(thing))
  edits = splits.sorted_by(text => text.size)[0]
  ticks + @sender_parts(ids) + edits + natural(created.size) + creations.join("")
}

fn Worlds.sender_parts(self, ids: [Int]) -> Text {
  mark = @mark else return ""
  is_tracked = not ids.is_empty() or @unsettled_empty_packets < 64
  withdrawn = Set.of(ids).keys().sorted().filter(id => @was(id) is none and @becomes(id) is none)
  bits(mark, 32) + "{Int(is_tracked)}" + withdrawn.map(id => "1" + natural(id)).join("") + "0"
}

fn Worlds.edits(self, ids: [Int], split: Int) -> Text {
  var text = "", count = 0, high = 0
  for position, was in @before {
    if not ids.has(was.id) { continue }
    text += "0".repeat((position >> split) - high) + "1" + bits(position, split)
    text += match @becomes(was.id) {
      some(thing) if thing.kind == was.kind => "1" + @values(was, thing)
      some(thing) => "01" + @new_object(thing)
      none => "00"
    }

    (count, high) = (count + 1, position >> split)
  }

  if count == 0 { natural(0) } else { natural(count) + bits(split, 6) + text }
}

pub fn Worlds.packet_size(self, ids: [Int]) -> Int { @packet(ids).size.ceil_div(8) + 4 }

fn Worlds.fits(self, ids: [Int], budget: Int) -> Bool { @packet_size(ids) <= budget }

// ---- The choice of changes ----

// The numbers of an object's fields that refer to `target`.
fn Worlds.references(self, thing: Thing?, target: Int) -> List<Int> {
  Thing { kind, values, .. } = thing else return []
  fields = List.filled_by(values.size, i => i)
  fields.filter(i => @game.kinds[kind][i] == :reference and values[i] == target)
}

pub fn Worlds.refers(self, thing: Thing?, target: Int) -> Bool {
  not @references(thing, target).is_empty()
}

// The copies that aren't of the object that has this id now.
fn Worlds.strangers(self, id: Int) -> List<Thing?> {
  @copies(id).filter(held => held?.kind != @becomes(id)?.kind)
}

fn Worlds.needs(self, id: Int, other: Int) -> Bool {
  arrives = @becomes(other) is not none and not @strangers(other).is_empty()
  (@refers(@becomes(id), other) and arrives) or @needs_release(id, other)
}

// Whether an object leaves, and the other has to let go of it.
fn Worlds.needs_release(self, id: Int, other: Int) -> Bool {
  @strangers(id).any(held => held is not none) and @copies(other).any(held => {
    is_same = held?.kind == @becomes(other)?.kind
    kept = if is_same { @references(@becomes(other), id) } else { List<Int>() }
    @references(held, id).any(field => not kept.has(field))
  })
}

// Whether a change could give the player a reference to a hidden object, or take away its target.
pub fn Worlds.is_blocked(self, id: Int) -> Bool {
  adds_reference = @hidden.any(target => {
    @refers(@becomes(id), target) and @copies(id).any(held => not @refers(held, target))
  })

  is_target = @hidden.has(id)
    and @now.any(it => @refers(it, id) and @copies(it.id).any(held => @refers(held, id)))
  adds_reference or is_target
}

pub fn Worlds.changed(self) -> List<Int> {
  differing = @before.filter(it => not @now.has(it)) + @now.filter(it => not @before.has(it))
  outdated = @in_flight.filter(it => it.thing != @becomes(it.id))
  Set.of(differing.map(it => it.id) + outdated.map(it => it.id)).keys().sorted()
}

// What the plain encoder knows of one change. The lists hold ids.
data Plan {
  is_removal: Bool,
  is_update: Bool,
  is_repeat: Bool,
  missed: Int,
  urgency: Int,
  direct_needs: List<Int>,
  // Those of its direct needs that let go of it.
  releases: List<Int>,
  // Itself, and all that it needs at any distance.
  needs: List<Int> = [],
  // Those of its needs that need it too.
  cycle: List<Int> = [],
  // Why it waits, if it does.
  reason: Reason = :no_room,
  // The changes whose urgency it has. There are several if they tie.
  lenders: List<Int> = [],
  // Its turn once late removals have had their share.
  second_turn: Turn = (false, 0, false),
  // Whether it waits even if there's room for it.
  is_held_back: Bool = false,
}

type Plans = Map<Int, Plan>

// Whether it's only repeats, its urgency negated, and whether that's lent. Lower turns come first.
type Turn = (Bool, Int, Bool)

// Whether the player sees an object, or could be holding it.
pub fn Worlds.could_know(self, id: Int) -> Bool {
  @becomes(id) is not none or @copies(id).any(held => held is not none)
}

fn Worlds.level(self, id: Int, priorities: [Priority]) -> Int {
  highest = priorities.filter(it => @could_know(it.id)).map(it => it.level).max() else 0
  listed = priorities.filter(it => it.id == id).map(it => it.level).max()
  listed else if @becomes(id) is none { highest } else { 0 }
}

fn Worlds.plans(self, request: Request) -> Plans {
  var plans = @ranked(request, has_shared: false)
  second = @ranked(request, has_shared: true)
  for id, _ in second { plans[id].second_turn = turn(second, id) }
  if @fits(plans.keys(), request.budget) { return plans }
  for id, _ in second {
    plans[id].is_held_back = @held_back.has(id) or awaits_removal(plans, id)
  }

  plans
}

fn awaits_removal(plans: Plans, id: Int) -> Bool {
  only_removals(plans, id)
    and delay(plans, id) >= 2
    and not is_hurried(plans, id)
    and plans[id].direct_needs.any(it => only_removals(plans, it) and only_repeats(plans, it))
}

fn Worlds.ranked(self, request: Request, has_shared: Bool) -> Plans {
  ids = @changed()
  var plans = Map.of(ids, id => {
    is_repeat = @in_flight.last_where(it => it.id == id) == Update { id, thing: @becomes(id) }
    var missed = request.missed(id), urgency = (@level(id, request.priorities) + 1) * (missed + 1)

    // A repeat's urgency and delay only count against other repeats.
    if is_repeat { (missed, urgency) = (0, urgency - (1 << 60)) }
    is_removal = @becomes(id) is none
    is_update = not is_removal and @was(id)?.kind == @becomes(id)?.kind
    if has_shared and is_removal and missed > 0 { urgency -= 1 << 60 }
    direct_needs = ids.filter(other => @needs(id, other))
    releases = ids.filter(other => @needs_release(id, other))
    (id, Plan { is_removal, is_update, is_repeat, missed, urgency, direct_needs, releases })
  })

  for id in ids { plans[id].needs = closure(plans, id) }
  for id in ids {
    plans[id].cycle = plans[id].needs.filter(it => plans[it].needs.has(id))
  }

  too_large = ids.filter(id => not @fits(plans[id].cycle, request.budget))
  impossible = too_large + ids.filter(id => @is_blocked(id))
  for id in ids {
    if plans[id].needs.any(it => impossible.has(it)) { plans[id].reason = :blocked }
    if too_large.has(id) { plans[id].reason = :too_large }
  }

  for id in ids {
    cycle = plans[id].cycle
    is_large = 2 * @packet_size(cycle) > request.budget
    must_hurry = is_large and delay(plans, id) > 0 and cycle.count(it => @was(it) is not none) > 1
    if must_hurry and plans[id].missed == delay(plans, id) { plans[id].urgency = Int.max_value() }
  }

  // A change has more needs than any that it needs outside its cycle, so it comes before them.
  for id in ids.sorted_by(it => -plans[it].needs.size) {
    plans[id].lenders = lenders(plans, id, has_shared)
  }

  plans
}

// Returns the ids that are in any pile.
pub fn Worlds.piled(self, request: Request) -> List<Int> {
  if @fits(@changed().filter(id => @becomes(id) is none), request.budget) { return [] }
  plans = @ranked(request, has_shared: false)
  stuck = request.waiting.filter(it => it.reason is :too_large | :blocked).map(it => it.id)
  free = plans.keys().filter(id => {
    plans[id].is_removal
      and plans[id].needs.all(
        it => (plans[it].is_removal or plans[it].is_repeat) and not stuck.has(it)
      )
  })

  var links = copy plans
  for id in free {
    links[id].direct_needs = free.filter(it => @needs(id, it) or @needs(it, id))
  }

  free.filter(id => not @fits(closure(links, id), request.budget))
}

fn closure(plans: Plans, id: Int) -> List<Int> {
  var found: List<Int> = [id], done = 0
  while found.get(done) is some(next) {
    for need in plans[next].direct_needs { found.push_unique(need) }
    done += 1
  }

  found
}

fn delay(plans: Plans, id: Int) -> Int { plans[id].cycle.map(it => plans[it].missed).max() else 0 }

fn lenders(plans: Plans, id: Int, has_shared: Bool) -> List<Int> {
  cycle = plans[id].cycle
  needy = plans.keys()
    .filter(
      it => plans[it].reason == :no_room and plans[it].direct_needs.any(need => cycle.has(need))
    )
    .filter(it => not (has_shared and is_late_replacement(plans, it)))
    .map(it => plans[it])
  offered = needy.flat_map(it => it.lenders)
  earned = offered.filter(it => 2 * delay(plans, id) >= plans[it].missed)
  leaving = needy.filter(plan => plan.releases.any(it => cycle.has(it)))
  held = Set.of(cycle + earned + leaving.flat_map(it => it.lenders)).keys()
  held.filter(it => held.all(other => plans[it].urgency >= plans[other].urgency))
}

fn is_hurried(plans: Plans, id: Int) -> Bool {
  plans[id].lenders.any(it => plans[it].urgency == Int.max_value())
}

fn is_late_replacement(plans: Plans, id: Int) -> Bool {
  cycle = plans[id].cycle
  has_holders = cycle.any(member => plans[member].releases.any(it => not cycle.has(it)))
  has_holders
    and not only_removals(plans, id)
    and delay(plans, id) > 0
    and not is_hurried(plans, id)
}

fn only_repeats(plans: Plans, id: Int) -> Bool { plans[id].cycle.all(it => plans[it].is_repeat) }

fn only_removals(plans: Plans, id: Int) -> Bool { plans[id].cycle.all(it => plans[it].is_removal) }

fn turn(plans: Plans, id: Int) -> Turn {
  plan = plans[id]
  is_lent = not plan.lenders.any(it => plan.cycle.has(it))
  (only_repeats(plans, id), -plans[plan.lenders[0]].urgency, is_lent)
}

// A change's place in the order until late removals have had their share.
data Offer { id: Int, turns: (Turn, Turn, Int), serves_removal: Bool }

// There's an order for each update that may cut in, since several can tie.
fn orders(plans: Plans) -> List<List<Offer>> {
  order = plans
    .map((id, plan) => {
      first = turn(plans, id)
      Offer {
        id,
        turns: (first, plan.second_turn, 0),
        serves_removal: first.1 < plan.second_turn.1,
      }
    })
    .sorted_by(offer => offer.turns)

  removal = order.first_where(offer => offer.serves_removal) else return [order]
  possible = order.filter(it => plans[it.id].reason == :no_room)
  removals = possible.filter(it => only_removals(plans, it.id))
  longest = removals.map(it => delay(plans, it.id)).max() else 0
  updates = possible.filter(it => plans[it.id].is_update and plans[it.id].needs.size == 1)
  cutting_in = updates.filter(it => {
    second = plans[it.id].second_turn
    -second.1 > longest + 1 and updates.all(other => second <= plans[other.id].second_turn)
  })

  if longest % 2 == 0 or cutting_in.is_empty() { return [order] }
  turns = (removal.turns.0, removal.turns.1, -1)
  cutting_in.map(it => (order + [Offer { ..it, turns }]).sorted_by(offer => offer.turns))
}

// A search for some way to break ties that gives the encoder's choice.
data Search { plans: Plans, budget: Int, sent: List<Int>, tried: Set<List<Int>> = Set() }

fn Search.with_needs(self, packed: [Int], id: Int) -> List<Int> {
  Set.of(packed + @plans[id].needs).keys().sorted()
}

fn Search.can_add(self, worlds: Worlds, packed: [Int], id: Int) -> Bool {
  @plans[id].reason != :blocked
    and not @plans[id].needs.any(it => @plans[it].is_held_back)
    and not packed.has(id)
    and worlds.fits(@with_needs(packed, id), @budget)
}

// The changes that may jump the queue. There are several if they tie.
fn Search.leaders(self, worlds: Worlds, order: [Offer]) -> List<Offer> {
  fitting = order.filter(it => not only_repeats(@plans, it.id) and @can_add(worlds, [], it.id))
  oldest =
    fitting.filter(it => fitting.all(other => delay(@plans, it.id) >= delay(@plans, other.id)))
  oldest.filter(it => oldest.all(other => it.turns <= other.turns))
}

fn Search.start(edit self, worlds: Worlds, may_jump: Bool) -> Bool {
  for order in orders(@plans) {
    leaders = if may_jump { @leaders(worlds, order) } else { List<Offer>() }
    starts = if leaders.is_empty() {
      [List<Int>()]
    } else {
      leaders.map(it => @with_needs([], it.id))
    }

    for packed in starts {
      @tried.clear()
      if @share(worlds, order, packed, 0) { return true }
    }
  }

  false
}

// Late removals have taken so many bits of what's packed.
fn Search.share(edit self, worlds: Worlds, order: [Offer], packed: List<Int>, taken: Int) -> Bool {
  if @tried.has(packed) or not packed.all(id => @sent.has(id)) { return false }
  @tried.add(packed)
  if 2 * taken > 8 * (@budget - 4) - worlds.packet([]).size { return @finish(worlds, packed) }

  at = order.find_where(it => @can_add(worlds, packed, it.id)) else return packed == @sent
  for offer in order[at..] {
    if offer.turns != order[at].turns or not @can_add(worlds, packed, offer.id) { continue }
    more = @with_needs(packed, offer.id)
    added = if offer.serves_removal {
      worlds.packet(more).size - worlds.packet(packed).size
    } else {
      0
    }

    if @share(worlds, order[at..], more, taken + added) { return true }
  }

  false
}

// From here on, if some order gives the encoder's choice, so does the one with its choices first.
fn Search.finish(self, worlds: Worlds, take packed: List<Int>) -> Bool {
  for id in @plans.keys().sorted_by(it => (@plans[it].second_turn, not @sent.has(it))) {
    if @can_add(worlds, packed, id) { packed = @with_needs(packed, id) }
  }

  packed == @sent
}

// ---- The comparison ----

pub data Request { priorities: List<Priority>, waiting: List<Deferred>, budget: Int }

pub fn Request.missed(self, id: Int) -> Int {
  @waiting.first_where(it => it.id == id)?.packets_missed else 0
}

fn bits_of(bytes: [u8]) -> Text { bytes.map(byte => bits(byte, 8)).join("") }

// Checks the packet and the deferred objects, and returns the ids that were sent.
pub fn Worlds.check(
  self,
  request: Request,
  may_jump: Bool,
  encoded: Encoded,
  is_full: Bool = false,
) -> List<Int> {
  plans = @plans(request)
  sent = plans.keys().filter(id => not encoded.deferred.any(it => it.id == id))

  var search = Search { plans, budget: request.budget, sent }
  if is_full { expect sent.is_empty() } else { expect search.start(self, may_jump) }

  left_out = plans.keys().filter(id => not sent.has(id))
  expect encoded.deferred == left_out.map(id => {
    (reason, added) = if plans[id].is_repeat {
      (Reason.in_flight, 0)
    } else {
      (plans[id].reason, 1)
    }

    Deferred { id, packets_missed: u32(request.missed(id) + added), reason }
  })

  expected = @packet(sent)
  body = encoded.packet[..encoded.packet.size - 4]
  expect bits_of(body) == expected.pad_end(expected.size.round_up(8), '0')
  sent
}

fn Worlds.compare_encoders(self, request: Request) {
  (baseline, current) = (@game.world(@baseline_tick, @before), @game.world(@tick, @now))
  encoded = encode(baseline, request.waiting, current, request.priorities, request.budget)
  sent = @check(request, @baseline_tick / 128 != @tick / 128, encoded)

  held = @before.filter(it => not sent.has(it.id)) + @now.filter(it => sent.has(it.id))
  expect encoded.state == @game.world(@tick, held)
  expect decode(baseline, encoded.packet).snapshot == encoded.state
}

// The ids from 1 up have these levels and delays.
fn request_for(levels: [u8], missed: [u8], budget: Int) -> Request {
  priorities = List.filled_by(levels.size, i => Priority { id: i + 1, level: levels[i] })
  waiting = List.filled_by(missed.size, i => {
    Deferred { id: i + 1, packets_missed: missed[i], reason: :no_room }
  })

  Request { priorities, waiting, budget }
}

test "the encoder chooses and writes what the plain version does" (
  before: List<Sketch>,
  now: List<Sketch>,
  levels: [u8; 12],
  missed: [u8; 12],
  spare_bytes: u8,
) {
  worlds = Worlds { before: things_from(before), now: things_from(now) }
  worlds.compare_encoders(request_for(levels, missed, 7 + Int(spare_bytes) % 40))
}

// Ships 1 and 2 both have an urgency of 60, but only the fresher one's loan can reach ship 4.
test "a need passes on each of two loans that tie" {
  now = [ship(1, target: 3), ship(2, target: 3), ship(3, target: 4), ship(4), ship(5)]
  budget = each(7..20)
  request = each(
    request_for([59, 5, 0, 0, 9], [0, 9, 9, 0, 0], budget),
    request_for([5, 59, 0, 0, 9], [9, 0, 9, 0, 0], budget),
  )

  Worlds { before: [], now }.compare_encoders(request)
}

// Narrow levels and delays make ties common. An id may have no priority, or several.
fn Worlds.draw_request(self, edit rng: Rng) -> Request {
  ids = @changed()
  (level_width, delay_width) = (one_of(edit rng, [2, 5, 16]), one_of(edit rng, [2, 4, 31]))
  var listed = (ids + ids + [7]).filter(_ => rng.chance(0.5))
  rng.shuffle(edit listed)
  priorities = listed.map(id => Priority { id, level: u16(draw_number(edit rng, level_width)) })
  waiting = ids.filter(_ => rng.chance(0.8)).map(id => {
    Deferred { id, packets_missed: u32(draw_number(edit rng, delay_width)), reason: :no_room }
  })

  (least, most) = (@packet_size([]), @packet_size(ids))
  Request { priorities, waiting, budget: least + rng.below(most - least + 1) }
}

test "they agree for any schema, ids and ticks, and on which change jumps the queue" (seed: Int) {
  for round in 0..10 {
    var rng = random.stream(seed, round)
    game = draw_game(edit rng)
    (before, now) = game.draw_worlds(edit rng)
    baseline_tick = draw_number(edit rng, 62)
    tick = baseline_tick + 1 + draw_number(edit rng, 12)
    worlds = Worlds { game, before, now, baseline_tick, tick }
    worlds.compare_encoders(worlds.draw_request(edit rng))
  }
}
