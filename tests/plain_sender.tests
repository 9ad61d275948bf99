// Plays drawn games on a link that loses, repeats and reorders. It compares both sides with a slow
// model, which forgets nothing, and works out each packet from the whole history.

import random { Rng }
import /core/receivers { Receiver }
import /core/samples { Thing, with_id }
import /snappack { Deferred, Encoded, Priority, Sender }
import ./games { Game, draw_game, draw_number, one_of }
import ./linked_lists { queue }
import ./plain_encoder { check_encoded }
import ./plain_format { packet_size }
import ./plain_order { piled }
import ./plain_worlds { Request, Update, Worlds }

data Record {
  tick: Int,
  packet: List<u8>,
  world: List<Thing>,
  visible: List<Thing>,
  updates: List<Update>,
  deferred: List<Deferred>,
  is_tracked: Bool,
  may_jump: Bool,
  is_taken: Bool = false,
}

data Reply { tick: Int, bytes: List<u8>, held: List<Thing> }

data Newcomer { id: Int, age: Int, is_behind_pile: Bool }

data Play {
  game: Game,
  ids: List<Int>,
  sender: Sender,
  receiver: Receiver,
  start_tick: Int,
  world: List<Thing>,
  // How likely each step is to hide other ids.
  hiding_chance: F64 = 0.0,
  hidden: List<Int> = [],
  // How many bytes each packet has for changes. Otherwise that's drawn.
  spare_bytes: Int? = none,
  newcomers: List<Newcomer> = [],
  records: List<Record> = [],
  // One for each packet that was taken.
  replies: List<Reply> = [],
  // The latest that the receiver has given, and that the sender has had.
  newest: Reply,
  acknowledged: Reply,
}

fn updated(take things: List<Thing>, updates: [Update]) -> List<Thing> {
  for update in updates {
    things.retain(thing => thing.id != update.id)
    if update.thing is some(thing) { things.push(thing) }
  }

  things.sorted_by(thing => thing.id)
}

// Counts back to the last packet that didn't defer the object.
fn delay_of(id: Int, records: [Record]) -> u32 {
  var delay = u32(0)
  for record in reverse records {
    deferred = record.deferred.first_where(it => it.id == id) else break
    if deferred.reason != :in_flight { delay += 1 }
  }

  delay
}

fn Play.send(edit self, edit rng: Rng) {
  tick = (@records.last()?.tick else @start_tick) + 1 + draw_number(edit rng, 6)
  settled = @acknowledged.tick
  counted = @records.filter(it => it.is_tracked and (it.tick > settled or it.is_taken))
  unsettled = counted.filter(it => it.tick > settled)
  visible = @world.filter(it => not @hidden.has(it.id))
  var worlds = Worlds {
    game: @game,
    before: @acknowledged.held,
    now: visible,
    baseline_tick: settled,
    tick,
    in_flight: unsettled.flat_map(it => it.updates),
    mark: u32.wrap(@game.world(settled, @acknowledged.held).fingerprint),
    unsettled_empty_packets: unsettled.count(it => it.updates.is_empty()),
    hidden: @hidden,
  }

  listed = @ids.filter(_ => rng.chance(0.5))
  (least, most) = (packet_size(worlds, []), packet_size(worlds, worlds.changed()))
  latest = counted.last()?.deferred else List<Deferred>()
  drawn_spare = if rng.chance(0.2) { most - least } else { rng.below(most - least + 1) }
  request = Request {
    priorities: listed.map(id => Priority { id, level: u16(draw_number(edit rng, 5)) }),
    waiting: @ids.map(id => Deferred {
      id,
      packets_missed: delay_of(id, counted),
      reason: latest.first_where(it => it.id == id)?.reason else :no_room,
    }),
    budget: least + (@spare_bytes else drawn_spare),
  }

  is_full = unsettled.count(it => not it.updates.is_empty()) == 64
  jumps = [@start_tick] + counted.filter(it => it.may_jump).map(it => it.tick)
  may_jump = not is_full and jumps.all(it => it / 128 != tick / 128)

  worlds.held_back = @cut_queues(worlds, request)
  sent = @send_without_leaks(edit rng, worlds, request)
  ids = check_encoded(worlds, request, may_jump, sent, is_full)
  updates = ids.map(id => Update { id, thing: worlds.becomes(id) })
  expect sent.state == @game.world(tick, updated(worlds.before, worlds.in_flight + updates))
  has_blocked = @ids.any(id => worlds.is_blocked(id))
  expect is_full or request.budget < most or has_blocked or sent.deferred.is_empty()

  is_tracked = not ids.is_empty() or worlds.unsettled_empty_packets < 64
  (packet, deferred) = (sent.packet, sent.deferred)
  @records.push(Record {
    tick,
    packet,
    world: @world,
    visible,
    updates,
    deferred,
    is_tracked,
    may_jump,
  })
}

// Brings the newcomers up to date, and returns those that have to wait.
fn Play.cut_queues(edit self, worlds: Worlds, request: Request) -> List<Int> {
  earlier = replace(edit @newcomers, [])
  in_piles = piled(worlds, request)
  delay = in_piles.map(id => request.missed(id)).max() else return []

  var behind = in_piles + earlier.filter(it => it.is_behind_pile).map(it => it.id), done = 0
  while behind.get(done) is some(holder) {
    things = worlds.copies(holder) + [worlds.becomes(holder)]
    is_sent = worlds.in_flight.last_where(it => it.id == holder)
      == Update { id: holder, thing: none }
    is_long_dead =
      worlds.becomes(holder) is none and (is_sent or 2 * request.missed(holder) >= delay)
    for id in @ids {
      if is_long_dead and worlds.becomes(id) is not none { continue }
      if things.any(thing => worlds.refers(thing, id)) { behind.push_unique(id) }
    }

    done += 1
  }

  for id in @ids {
    was = earlier.first_where(it => it.id == id)
    age = if worlds.was(id) is none { 0 } else { 1 + (was?.age else continue) }
    is_gone = worlds.was(id) is none and worlds.becomes(id) is none
    if age <= delay + 128 and not is_gone {
      @newcomers.push(Newcomer { id, age, is_behind_pile: behind.has(id) })
    }
  }

  @newcomers.filter(it => it.is_behind_pile).map(it => it.id).filter(id => {
    held = worlds.copies(id).filter(thing => thing is not none)
    not held.is_empty() and @ids.any(target => {
      worlds.refers(worlds.becomes(id), target) and not held.any(it => worlds.refers(it, target))
    })
  })
}

// It checks that other kinds and values for the hidden objects would have made no difference, and
// nor would leaving out the priorities of those that the player can't be holding.
fn Play.send_without_leaks(edit self, edit rng: Rng, worlds: Worlds, request: Request) -> Encoded {
  Request { priorities, budget, .. } = request
  tick = worlds.tick
  if @hidden.is_empty() {
    return @sender.send(@game.world(tick, @world), priorities, budget)
  }

  drawn = @game.draw_things(edit rng, @world.map(it => it.id), [])
  other = drawn.filter(it => @hidden.has(it.id)) + @world.filter(it => not @hidden.has(it.id))
  known = priorities.filter(it => worlds.could_know(it.id))
  var twin = copy @sender
  sent = @sender.send_hiding(@game.world(tick, @world), priorities, budget, @hidden)
  expect sent == twin.send_hiding(@game.world(tick, other), known, budget, @hidden)
  sent
}

fn Play.deliver(edit self, number: Int) {
  record = @records[number]
  outcome = @receiver.receive(record.packet)
  expect (outcome is none) == (record.tick <= @newest.tick)
  taken = outcome else return

  held = updated(@newest.held, record.updates)
  expect taken.world == @game.world(record.tick, held)
  expect taken.changed == @ids.filter(id => with_id(held, id) != with_id(@newest.held, id))
  for id in @ids {
    expect record.deferred.any(it => it.id == id)
      or with_id(held, id) == with_id(record.visible, id)
  }

  @newest = Reply { tick: record.tick, bytes: taken.acknowledgment, held }
  @replies.push(@newest)
  @records[number].is_taken = true
}

fn Play.answer(edit self, number: Int) {
  reply = @replies[number]
  is_new = reply.tick > @acknowledged.tick
  expect @sender.acknowledge(reply.bytes) == is_new
  if is_new { @acknowledged = reply }
  expect @sender.acknowledged() == @game.world(@acknowledged.tick, @acknowledged.held)
}

// The world may stay as it is, go back to how it lately was, or change in any way.
fn Play.change_world(edit self, edit rng: Rng) {
  if rng.chance(0.5) { return }
  if rng.chance(0.3) and not @records.is_empty() {
    @world = @records[draw_recent(edit rng, @records.size)].world
    return
  }

  ids = @ids.filter(id => (with_id(@world, id) is none) == rng.chance(0.25))
  @world = @game.draw_things(edit rng, ids, @world)
}

fn draw_recent(edit rng: Rng, count: Int) -> Int { max(0, count - 1 - draw_number(edit rng, 3)) }

fn draw_play(edit rng: Rng, id_count: Size) -> Play {
  game = draw_game(edit rng)
  ids = Set.of(List.filled_by(id_count, _ => max(1, draw_number(edit rng, 63)))).keys().sorted()
  world = game.draw_things(edit rng, ids.filter(_ => rng.chance(0.5)), [])
  Play.new(game, ids, draw_number(edit rng, 62), world)
}

fn Play.new(game: Game, ids: List<Int>, tick: Int, world: List<Thing>) -> Play {
  (start, reply) = (game.world(tick, world), Reply { tick, bytes: [], held: world })
  (sender, receiver) = (Sender.new(start), Receiver.new(start))
  Play { game, ids, sender, receiver, start_tick: tick, world, newest: reply, acknowledged: reply }
}

// Each chance is that one more message arrives before the next packet is sent.
fn Play.run(edit self, edit rng: Rng, steps: Int, packet_chance: F64, reply_chance: F64) {
  for _ in 0..steps {
    @change_world(edit rng)
    if rng.chance(@hiding_chance) { @hidden = @ids.filter(_ => rng.chance(0.3)) }
    @exchange(edit rng, packet_chance, reply_chance)
  }
}

fn Play.exchange(edit self, edit rng: Rng, packet_chance: F64, reply_chance: F64) {
  @send(edit rng)
  while rng.chance(packet_chance) { @deliver(draw_recent(edit rng, @records.size)) }
  while rng.chance(reply_chance) and not @replies.is_empty() {
    @answer(draw_recent(edit rng, @replies.size))
  }
}

test "a sender and a receiver do what the plain versions do" (seed: Int) {
  var rng = random.new(seed)
  var play = draw_play(edit rng, 8)
  play.run(edit rng, 40, 0.3 + 0.5 * rng.float(), 0.6 * rng.float())
}

test "they agree during a long silence, and after it" (seed: Int) {
  var rng = random.new(seed)
  var play = draw_play(edit rng, 3)
  play.run(edit rng, one_of(edit rng, [100, 170]), 0.7, 0.0)
  play.answer(rng.below(play.replies.size))
  play.run(edit rng, 15, 0.7, 0.2)
}

test "they agree while objects are hidden and shown, which leaks nothing" (seed: Int) {
  var rng = random.new(seed)
  var play = draw_play(edit rng, 6)
  play.hiding_chance = 0.1 + 0.5 * rng.float()
  if rng.chance(0.1) { play.run(edit rng, 100, 0.7, 0.0) }
  play.run(edit rng, 40, 0.3 + 0.5 * rng.float(), 0.6 * rng.float())
}

fn piece(id: Int) -> Thing { Thing { id, kind: 0, values: [] } }

test "they agree on where to cut a queue whose dead pieces have piled up" (seed: Int) {
  var rng = random.new(seed), first = 15, last = 16
  var play = Play.new(
    Game { kinds: [[:reference]] },
    List.filled_by(50, i => i + 1),
    0,
    queue(piece(1), last),
  )
  play.spare_bytes = 4 + rng.below(3)
  for _ in 0..25 {
    if rng.chance(0.6) { last += 1 }
    if rng.chance(0.5) and first < last { first += 1 }
    play.world = queue(piece(first), last - first + 1)
    play.exchange(edit rng, 0.7, 0.2)
  }
}
