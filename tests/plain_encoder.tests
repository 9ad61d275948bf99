// Compares the encoder with a slow one that's written from README.md, NOTES.md and FORMAT.md, and
// that shares no code with it. That one is in plain_worlds, plain_format, plain_order and
// plain_ties. plain_sender.tests uses it too.

import random { Rng }
import /core/packets { decode }
import /core/samples { Sketch, ship, things_from }
import /core/selection { Reason }
import /snappack { Deferred, Encoded, Priority, encode }
import ./games { draw_game, draw_number, one_of }
import ./plain_format { bits_of, packet, packet_size }
import ./plain_order { plans_for }
import ./plain_ties { could_choose }
import ./plain_worlds { Request, Worlds }

// Checks the packet and the deferred objects, and returns the ids that were sent.
pub fn check_encoded(
  worlds: Worlds,
  request: Request,
  may_jump: Bool,
  encoded: Encoded,
  is_full: Bool = false,
) -> List<Int> {
  plans = plans_for(worlds, request)
  sent = plans.keys().filter(id => not encoded.deferred.any(it => it.id == id))

  if is_full {
    expect sent.is_empty()
  } else {
    expect could_choose(worlds, plans, request.budget, may_jump, sent)
  }

  left_out = plans.keys().filter(id => not sent.has(id))
  expect encoded.deferred == left_out.map(id => {
    (reason, added) = if plans[id].is_repeat {
      (Reason.in_flight, 0)
    } else {
      (plans[id].reason, 1)
    }

    Deferred { id, packets_missed: u32(request.missed(id) + added), reason }
  })

  expected = packet(worlds, sent)
  body = encoded.packet[..encoded.packet.size - 4]
  expect bits_of(body) == expected.pad_end(expected.size.round_up(8), '0')
  sent
}

fn Worlds.compare_encoders(self, request: Request) {
  (baseline, current) = (@game.world(@baseline_tick, @before), @game.world(@tick, @now))
  encoded = encode(baseline, request.waiting, current, request.priorities, request.budget)
  sent = check_encoded(self, request, @baseline_tick / 128 != @tick / 128, encoded)

  held = @before.filter(it => not sent.has(it.id)) + @now.filter(it => sent.has(it.id))
  expect encoded.state == @game.world(@tick, held)
  expect decode(baseline, encoded.packet).snapshot == encoded.state
}

// The ids from 1 up have these levels and delays.
fn request_for(levels: [u8], missed: [u8], budget: Int) -> Request {
  priorities = List.filled_by(levels.size, i => Priority { id: i + 1, level: levels[i] })
  waiting = List.filled_by(missed.size, i => {
    Deferred { id: i + 1, packets_missed: missed[i], reason: :no_room }
  })

  Request { priorities, waiting, budget }
}

test "the encoder chooses and writes what the plain version does" (
  before: List<Sketch>,
  now: List<Sketch>,
  levels: [u8; 12],
  missed: [u8; 12],
  spare_bytes: u8,
) {
  worlds = Worlds { before: things_from(before), now: things_from(now) }
  worlds.compare_encoders(request_for(levels, missed, 7 + Int(spare_bytes) % 40))
}

// Ships 1 and 2 both have an urgency of 60, but only the fresher one's loan can reach ship 4.
test "a need passes on each of two loans that tie" {
  now = [ship(1, target: 3), ship(2, target: 3), ship(3, target: 4), ship(4), ship(5)]
  budget = each(7..20)
  request = each(
    request_for([59, 5, 0, 0, 9], [0, 9, 9, 0, 0], budget),
    request_for([5, 59, 0, 0, 9], [9, 0, 9, 0, 0], budget),
  )

  Worlds { before: [], now }.compare_encoders(request)
}

// Narrow levels and delays make ties common. An id may have no priority, or several.
fn Worlds.draw_request(self, edit rng: Rng) -> Request {
  ids = @changed()
  (level_width, delay_width) = (one_of(edit rng, [2, 5, 16]), one_of(edit rng, [2, 4, 31]))
  var listed = (ids + ids + [7]).filter(_ => rng.chance(0.5))
  rng.shuffle(edit listed)
  priorities = listed.map(id => Priority { id, level: u16(draw_number(edit rng, level_width)) })
  waiting = ids.filter(_ => rng.chance(0.8)).map(id => {
    Deferred { id, packets_missed: u32(draw_number(edit rng, delay_width)), reason: :no_room }
  })

  (least, most) = (packet_size(self, []), packet_size(self, ids))
  Request { priorities, waiting, budget: least + rng.below(most - least + 1) }
}

test "they agree for any schema, ids and ticks, and on which change jumps the queue" (seed: Int) {
  for round in 0..10 {
    var rng = random.stream(seed, round)
    game = draw_game(edit rng)
    (before, now) = game.draw_worlds(edit rng)
    baseline_tick = draw_number(edit rng, 62)
    tick = baseline_tick + 1 + draw_number(edit rng, 12)
    worlds = Worlds { game, before, now, baseline_tick, tick }
    worlds.compare_encoders(worlds.draw_request(edit rng))
  }
}
