// The server's side of a link to one player, which takes account of the packets in flight.

part of snappack

pub type Sender {
  // What the player held at the latest tick that's acknowledged.
  baseline: Snapshot,
  // The delays at that tick.
  waiting: List<Deferred> = [],
  // The last packet up to that tick that was taken, and that let a change jump the queue.
  last_jump: Int,
  // The tracked packets since that tick, oldest first.
  unsettled: List<Tracked> = [],
  // What those packets carry.
  in_flight: List<Version> = [],
  last_sent: Int,
  // It's empty unless dead objects have piled up.
  newcomers: List<Newcomer> = [],
}
  claim @baseline.tick() <= @last_sent

  // It remembers only so many packets, however long the silence.
  claim @unsettled.count(each => each.has_changes) <= max_in_flight
  claim @unsettled.count(each => not each.has_changes) <= max_tracked_empty
  claim every version in @in_flight { is_in_flight(@unsettled, version.tick) }

// Its delays are as if it arrived, along with each unsettled packet before it.
data Tracked { tick: Int, has_changes: Bool, lead: Lead, deferred: List<Deferred> }

spec fn is_in_flight(unsettled: [Tracked], tick: Int) -> Bool {
  any each in unsettled { each.has_changes and each.tick == tick }
}

pub type CannotSend =
  | different_schemas
  | tick_not_later
  // Even a packet with no changes takes this many bytes.
  | budget_too_small(Int)

CannotSend is Shown {
  fn text(self) -> Text {
    match self {
      :different_schemas => "the sender and the world have different schemas"
      :tick_not_later => "the world's tick isn't later than the last one sent"
      :budget_too_small(needed) => "the budget is under the {needed} bytes of an empty packet"
    }
  }
}

// The receiver has to start from the same snapshot.
export fn Sender.new(start: Snapshot) -> Sender {
  Sender { baseline: start, last_jump: start.tick(), last_sent: start.tick() }
}

// Whether a packet is sound and names this baseline, against which it gives just these versions.
spec fn reads_as(packet: [u8], baseline: Snapshot, tick: Int, carried: [Version]) -> Bool {
  packets.sender_header(packet) returns ticks
    and ticks.tick == tick
    and ticks.baseline_tick == baseline.tick()
    and packets.read_sender_packet(baseline, packet) returns arrived
    and are_same_versions(arrived.versions, carried)
}

spec fn are_same_versions(these: [Version], those: [Version]) -> Bool {
  (every version in these { those.has(version) }) and every version in those { these.has(version) }
}

// Packs the most urgent changes that fit in `budget` bytes. The priorities are as for `encode`.
// The state that it returns is what the player will hold if everything in flight arrives in order.
export fn Sender.send(edit self, current: Snapshot, priorities: [Priority], budget: Int) -> Encoded
    fails CannotSend {
  @send_hiding(current, priorities, budget, [])
}

// The same, as if the objects with these ids had left the world, for this packet alone. They may be
// in any order, repeated or not in the world. It's a call of its own since C has no defaults.
//
// A reference from a visible object to a hidden one makes a change `blocked`: the hidden one's
// removal if the player has that reference, and the visible one's change if they don't.
export fn Sender.send_hiding(
  edit self,
  current: Snapshot,
  priorities: [Priority],
  budget: Int,
  hidden: [Int],
) -> Encoded fails CannotSend {
  spec visible = View.new(current, hidden)

  claim if succeeds {
    result.packet.size <= budget and @last_sent == current.tick()
  }

  claim if fails { identical(self, old self) }

  claim if succeeds {
    reads_as(result.packet, @baseline, current.tick(), @in_flight[(old @in_flight).size..])
  }

  // Each object that it carries is whole, and just the others that could differ are deferred.
  claim if succeeds {
    carried = @in_flight[(old @in_flight).size..]
    (every version in carried { version.object() == visible.get(version.id) }) and every id: Int {
      is_listed(result.deferred, id)
        == (could_differ(@baseline, old @in_flight, visible, id) and not carries(carried, id))
    }
  }

  // It never carries a hidden object's state.
  claim if succeeds {
    every version in @in_flight[(old @in_flight).size..] {
      if hidden.has(version.id) { version.state is none }
    }
  }

  // It leaves no reference dangling, whichever of the packets in flight have arrived.
  claim if succeeds {
    every held: Snapshot {
      if could_hold(@baseline, old @in_flight, held) {
        can_take(held, @in_flight[(old @in_flight).size..], visible)
      }
    }
  }

  spec is_well_formed = (old @baseline).schema == current.schema and current.tick() > old @last_sent
  claim if is_well_formed { succeeds or budget < 32 } else { fails }

  tick = current.tick()
  if @baseline.schema != current.schema { fail :different_schemas }
  if tick <= @last_sent { fail :tick_not_later }

  room = Room { frame_bits: packets.sender_frame_bits(@baseline.tick(), tick), budget }
  empty_size = packets.size_in_bytes(room.frame_bits, Tally {})
  if budget < empty_size { fail :budget_too_small(empty_size) }

  lead = @lead_at(tick)
  Packed { packet, carried, deferred, newcomers } =
    @pack(View.new(current, hidden), priorities, room, lead)
  has_changes = not carried.is_empty()
  if @tracks(has_changes) {
    @unsettled.push(Tracked { tick, has_changes, lead, deferred })
  }

  @in_flight.append(carried)
  @last_sent = tick
  @newcomers = newcomers

  state = @baseline.after(tick, changes_from(@baseline, @in_flight)) catch _ {
    panic("a change was sent without all that it needs")
  }

  Encoded { packet, deferred, state }
}

fn Sender.is_full(self) -> Bool { @unsettled.count(each => each.has_changes) >= max_in_flight }

// Packets with no changes are only tracked for their delays, and a long silence has too many.
fn Sender.tracks(self, has_changes: Bool) -> Bool {
  has_changes or @unsettled.count(each => not each.has_changes) < max_tracked_empty
}

// A period's jump is offered again if it's lost, or else a regular loss could take them all.
fn Sender.lead_at(self, tick: Int) -> Lead {
  if @is_full() { return :most_urgent }
  selection.lead_between(last_jump_among(@unsettled) else @last_jump, tick)
}

fn last_jump_among(tracked: [Tracked]) -> Int? {
  tracked.last_where(each => each.lead == :longest_waiting)?.tick
}

data Packed {
  packet: List<u8>,
  carried: List<Version>,
  deferred: List<Deferred>,
  newcomers: List<Newcomer>,
}

fn Sender.pack(self, current: View, priorities: [Priority], room: Room, lead: Lead) -> Packed {
  proved require @baseline.schema == current.schema() and room.fits(Total {})
  proved require current.tick() > @baseline.tick()
    and room.frame_bits == packets.sender_frame_bits(@baseline.tick(), current.tick())
  claim result.packet.size <= room.budget
  claim reads_as(result.packet, @baseline, current.tick(), result.carried)
  claim every version in result.carried { version.tick == current.tick() }
  claim if @is_full() { result.carried.is_empty() }
  claim every version in result.carried { version.object() == current.get(version.id) }
  claim every id: Int {
    is_listed(result.deferred, id)
      == (could_differ(@baseline, @in_flight, current, id) and not carries(result.carried, id))
  }

  claim every held: Snapshot {
    if could_hold(@baseline, @in_flight, held) { can_take(held, result.carried, current) }
  }

  changes = versions.open_changes(@baseline, @in_flight, current)
  levels = levels_of(changes, current, priorities)
  blocked = current.blocked_among(changes, @baseline, @in_flight)
  Choice { sent, deferred, newcomers } = @choose(changes, levels, blocked, room, lead)

  frame = SenderFrame { tick: current.tick(), is_tracked: @tracks(not sent.is_empty()) }
  packet = packets.write_sender_packet(@baseline, frame, sent)
  carried = sent.map(change => Version.of(frame.tick, change))
  proof versions_stand_for_changes(carried, frame.tick, sent)
  proof no_loss_leaves_a_reference_dangling(@baseline, @in_flight, current, changes, sent, carried)
  Packed { packet, carried, deferred, newcomers }
}

data Choice { sent: List<Change>, deferred: List<Deferred>, newcomers: List<Newcomer> }

// Chooses among the open changes. It isn't given the world, so nothing that's hidden can sway it.
fn Sender.choose(
  self,
  changes: [Change],
  levels: [u16],
  blocked: [Bool],
  room: Room,
  lead: Lead,
) -> Choice {
  from changes
  proved require in_id_order(changes) and blocked.size == changes.size and room.fits(Total {})
  proved require every change in changes { @baseline.admits_from_sender(change) }
  claim in_id_order(result.sent) and every change in result.sent { changes.has(change) }
  claim room.fits(total_of_all(@baseline, result.sent))
  claim if @is_full() { result.sent.is_empty() }
  claim dependencies.has_all_needs(@baseline, @in_flight, changes, result.sent)
  claim every i, change in changes {
    not (blocked[i] and has_change(result.sent, change.object.id))
  }

  claim every id: Int {
    is_listed(result.deferred, id) == (has_change(changes, id) and not has_change(result.sent, id))
  }

  candidates = @candidates_among(changes, levels, blocked)
  needs = dependencies.needs(@baseline, changes, @in_flight)
  Cuts { held_back, newcomers } = @cuts(changes, candidates, needs, room)
  selected = selection.select(candidates, needs, room, lead, held_back)
  is_full = @is_full()
  left_out = List.filled_by(changes.size, i => {
    reason_to_defer(selected[i], candidates[i].is_repeat, is_full)
  })

  (sent, deferred) = divide(changes, candidates, left_out)
  proof just_the_selected_are_sent(@baseline, changes, candidates, selected, left_out, is_full)
  Choice { sent, deferred, newcomers }
}

fn Sender.candidates_among(
  self,
  changes: [Change],
  levels: [u16],
  blocked: [Bool],
) -> List<Candidate> {
  proved require in_id_order(changes) and blocked.size == changes.size
  proved require every change in changes { @baseline.admits_from_sender(change) }
  claim have_totals_of(result, @baseline, changes)
  claim every i, candidate in result { candidate.is_blocked == blocked[i] }

  repeats = versions.repeats_among(changes, @in_flight)
  var candidates = candidates_for(@baseline, changes, levels, @last_deferred())
  for i, edit candidate in candidates {
    candidate.is_repeat = repeats[i]
    candidate.is_blocked = blocked[i]
  }

  candidates
}

// What the newest tracked packet deferred, leaving out any that's known to be lost.
fn Sender.last_deferred(self) -> [Deferred] {
  if @unsettled.last() is some(newest) { newest.deferred } else { @waiting }
}

fn Sender.cuts(self, changes: [Change], candidates: [Candidate], needs: Needs, room: Room) -> Cuts {
  proved require in_id_order(changes)

  found = piles.find(candidates, needs, room) else return Cuts {}
  found.cuts(@baseline, @in_flight, changes, candidates, @newcomers)
}

fn reason_to_defer(left_out: Reason?, is_repeat: Bool, is_full: Bool) -> Reason? {
  if left_out is none and not is_full { return none }
  if is_repeat { :in_flight } else { left_out else Reason.no_room }
}

// Settles every packet up to the acknowledgment's tick as taken or lost. Returns false for one
// that's late or repeated.
export fn Sender.acknowledge(edit self, bytes: [u8]) -> Bool fails BadAcknowledgment {
  // A panic would end the host's process.
  claim never panics

  // It only moves forward, and whatever is refused or ignored changes nothing.
  claim if succeeds and result {
    (old self).baseline.tick() < @baseline.tick() <= old @last_sent
  } else {
    identical(self, old self)
  }

  claim if succeeds { seals.unseal(:acknowledgment, bytes) is not none }

  Acknowledgment { tick, mark, taken } = Acknowledgment.from_bytes(bytes)
  if tick > @last_sent { fail :not_yet_sent(tick) }
  if tick <= @baseline.tick() { return false }

  arrived = taken.filter(listed => listed > @baseline.tick())
  if not arrived.all(listed => @unsettled.any(each => each.tick == listed)) { fail :mismatched }

  delivered = @in_flight.filter(version => arrived.has(version.tick))
  held = @baseline.after(tick, changes_from(@baseline, delivered)) catch _ { fail :mismatched }
  if seals.mark_of(held) != mark { fail :mismatched }

  @baseline = held
  @settle(tick, arrived)
  true
}

// Forgets the packets up to a tick, and counts the delays again without those that were lost.
fn Sender.settle(edit self, tick: Int, arrived: [Int]) {
  @in_flight.retain(version => version.tick > tick)

  tracked_count = @unsettled.size
  @unsettled.retain(each => each.tick > tick or arrived.has(each.tick))
  if @unsettled.size < tracked_count {
    if edit @unsettled.first() is some(oldest) { recount(edit oldest.deferred, @waiting) }
    for i in 1..@unsettled.size {
      recount(edit @unsettled[i].deferred, @unsettled[i - 1].deferred)
    }
  }

  settled = @unsettled[..@unsettled.count(each => each.tick <= tick)]
  @last_jump = last_jump_among(settled) else @last_jump
  if settled.last() is some(newest) { @waiting = newest.deferred }
  @unsettled.retain(each => each.tick > tick)
}

// Returns exactly what the player held at the latest tick that's acknowledged, or else at the
// start.
export fn Sender.acknowledged(self) -> Snapshot { @baseline }
