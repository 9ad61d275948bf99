// A server and a player, on a link that may lose packets and acknowledgments, and delay the latter.

import random
import /core/packets { decode, header }
import /core/snapshots { Snapshot }
import /snappack { Encoded, Priority, encode }
import ./sessions { Fate, Session }

pub type Way = encode | sender

pub type Steps = Int where 0 <= it <= 2

pub data Faults {
  seed: Int = 0,
  // How many packets in a row may be lost, or go unacknowledged.
  longest_outage: Steps = 0,
  // How much longer than usual a round trip may take. Acknowledgments can overtake each other.
  jitter: Steps = 0,
}

// The server's record of a packet that arrived, and the step at which it learns that.
data Acknowledgment { due: Int, encoded: Encoded }

// Time is counted in steps, and the server sends one packet in each.
pub data Link {
  way: Way = :encode,
  round_trip: Int = 1,
  budget: Int = 1200,
  faults: Faults = Faults {},
  step: Int = 0,
  outage: Int = 0,
  // A sender has this in place of the fields below.
  session: Session? = none,
  // In the order that their packets were sent.
  in_flight: List<Acknowledgment> = [],
  acknowledged: Encoded? = none,
  // What the player has decoded, and may still need as a baseline.
  history: List<Snapshot> = [],
}

// Otherwise both sides start from the empty world.
pub fn Link.starting_from(start: Snapshot, way: Way, round_trip: Int, budget: Int = 1200) -> Link {
  link = Link { way, round_trip, budget }
  match way {
    :sender => Link { ..link, session: Session.new(start, round_trip) }
    :encode => Link {
      ..link,
      acknowledged: Encoded { packet: [], deferred: [], state: start },
      history: [start],
    }
  }
}

// How many steps old a packet's baseline can be.
pub fn Link.longest_lag(self) -> Int { @round_trip + @faults.jitter + @faults.longest_outage }

// The last packet whose acknowledgment is on its way.
pub fn Link.newest_in_flight(self) -> Encoded {
  if @session is some(session) { return session.replies[session.replies.size - 1].sent }
  @in_flight[@in_flight.size - 1].encoded
}

pub fn Link.baseline(self) -> Snapshot? {
  if @session is some(session) { session.sender.acknowledged() } else { @acknowledged?.state }
}

// Returns what a receiver holds, or else what the player decodes, or would if the packet weren't
// lost.
pub fn Link.send(edit self, world: Snapshot, priorities: [Priority]) -> Snapshot {
  @step += 1
  (fate, extra_delay) = @draw_fault()
  if @way == :sender {
    var session = @session.take() else Session.new(Snapshot.empty(world.schema), @round_trip)
    session.budget = @budget
    _ = session.send(world, priorities, fate, extra_delay)
    shown = copy session.held
    @session = session
    return shown
  }

  if @in_flight.find_last_where(each => each.due <= @step) is some(newest) {
    @acknowledged = @in_flight[newest].encoded
    @in_flight.remove_range(0, newest + 1)
  }

  empty = Snapshot.empty(world.schema)
  acked = @acknowledged else Encoded { packet: [], deferred: [], state: empty }
  encoded = encode(acked.state, acked.deferred, world, priorities, @budget)
  expect encoded.packet.size <= @budget

  named = header(encoded.packet).baseline_tick
  @history.retain(snapshot => snapshot.tick() >= named)
  held = decode(if @acknowledged is none { empty } else { @history[0] }, encoded.packet).snapshot
  expect held == encoded.state

  if fate != :lost { @history.push(held) }
  if fate == :acknowledged {
    @in_flight.push(Acknowledgment { due: @step + @round_trip + extra_delay, encoded })
  }

  held
}

fn Link.draw_fault(edit self) -> (Fate, Int) {
  var rng = random.stream(@faults.seed, @step)
  is_unanswered = @outage < @faults.longest_outage and rng.chance(0.5)
  @outage = if is_unanswered { @outage + 1 } else { 0 }
  if not is_unanswered { return (:acknowledged, rng.below(@faults.jitter + 1)) }
  (if rng.chance(0.5) { :lost } else { :unanswered }, 0)
}
