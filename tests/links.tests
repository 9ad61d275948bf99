// A server and a player, on a link that may lose packets and acknowledgments, and delay the latter.

import random
import /core/packets { decode, header }
import /core/snapshots { Snapshot }
import /snappack { Encoded, Priority, encode }

pub type Steps = Int where 0 <= it <= 2

pub data Faults {
  seed: Int = 0,
  // How many packets in a row may be lost, or go unacknowledged.
  longest_outage: Steps = 0,
  // How much longer than usual a round trip may take. Acknowledgments can overtake each other.
  jitter: Steps = 0,
}

// The server's record of a packet that arrived, and the step at which it learns that.
data Acknowledgment { due: Int, encoded: Encoded }

// Time is counted in steps, and the server sends one packet in each.
pub data Link {
  round_trip: Int = 1,
  budget: Int = 1200,
  faults: Faults = Faults {},
  step: Int = 0,
  outage: Int = 0,
  // In the order that their packets were sent.
  in_flight: List<Acknowledgment> = [],
  acknowledged: Encoded? = none,
  // What the player has decoded, and may still need as a baseline.
  history: List<Snapshot> = [],
}

// How many steps old a packet's baseline can be.
pub fn Link.longest_lag(self) -> Int { @round_trip + @faults.jitter + @faults.longest_outage }

// The last packet whose acknowledgment is on its way.
pub fn Link.newest_in_flight(self) -> Encoded { @in_flight[@in_flight.size - 1].encoded }

// Returns the state that the player decodes, or would if the packet weren't lost.
pub fn Link.send(edit self, world: Snapshot, priorities: [Priority]) -> Snapshot {
  @step += 1
  if @in_flight.find_last_where(each => each.due <= @step) is some(newest) {
    @acknowledged = @in_flight[newest].encoded
    @in_flight.remove_range(0, newest + 1)
  }

  empty = Snapshot.empty(world.schema)
  acked = @acknowledged else Encoded { packet: [], deferred: [], state: empty }
  encoded = encode(acked.state, acked.deferred, world, priorities, @budget)
  expect encoded.packet.size <= @budget

  named = header(encoded.packet).baseline_tick
  @history.retain(snapshot => snapshot.tick() >= named)
  held = decode(if named == 0 { empty } else { @history[0] }, encoded.packet).snapshot
  expect held == encoded.state

  var rng = random.stream(@faults.seed, @step)
  is_unanswered = @outage < @faults.longest_outage and rng.chance(0.5)
  is_lost = is_unanswered and rng.chance(0.5)
  @outage = if is_unanswered { @outage + 1 } else { 0 }
  if not is_lost { @history.push(held) }
  if not is_unanswered {
    due = @step + @round_trip + rng.below(@faults.jitter + 1)
    @in_flight.push(Acknowledgment { due, encoded })
  }

  held
}
