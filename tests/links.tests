// A server and a player, on a link that may lose packets and acknowledgments, and delay the latter.

import random
import /core/snapshots { Snapshot }
import /snappack { Encoded, Priority }
import ./link_ends { Ends, Reply, Way }

// What becomes of a packet. One that's unanswered arrives, but its acknowledgment doesn't.
pub type Fate = acknowledged | unanswered | lost

pub type Steps = Int where 0 <= it <= 2

pub data Faults {
  seed: Int = 0,
  // How many packets in a row may be lost, or go unacknowledged.
  longest_outage: Steps = 0,
  // How much longer than usual a round trip may take. Acknowledgments can overtake each other.
  jitter: Steps = 0,
}

// A reply, and the step at which it reaches the server.
pub data Returning { due: Int, reply: Reply }

// Time is counted in steps, and the server sends one packet in each.
pub data Link {
  ends: Ends,
  // Packet t's acknowledgment arrives just before packet t + `round_trip` is sent.
  round_trip: Int,
  budget: Int,
  faults: Faults,
  // What the player holds. With `encode`, it's what the last packet decodes to, even if it's lost.
  held: Snapshot,
  // What they held at the latest tick that's acknowledged.
  baseline: Snapshot,
  step: Int = 0,
  outage: Int = 0,
  // In the order that their packets were sent.
  returning: List<Returning> = [],
}

pub fn Link.new(
  start: Snapshot,
  way: Way = :sender,
  round_trip: Int = 6,
  budget: Int = 1200,
  faults: Faults = Faults {},
) -> Link {
  Link { ends: Ends.new(start, way), round_trip, budget, faults, held: start, baseline: start }
}

// How many steps old a packet's baseline can be.
pub fn Link.longest_lag(self) -> Int { @round_trip + @faults.jitter + @faults.longest_outage }

// Sends one packet, and checks its size. Unless its fate is given, that's drawn from the faults.
pub fn Link.send(
  edit self,
  world: Snapshot,
  priorities: [Priority] = [],
  given_fate: Fate? = none,
  hidden: [Int] = [],
) -> Encoded {
  @step += 1
  @deliver_newest_reply()
  (fate, extra_delay) = if given_fate is some(given) { (given, 0) } else { @draw_fault() }

  (sent, answer) = @ends.exchange(world, priorities, @budget, hidden, is_lost: fate == :lost)
  expect sent.packet.size <= @budget

  reply = answer else return sent
  @held = reply.held
  if fate == :acknowledged {
    @returning.push(Returning { due: @step + @round_trip + extra_delay, reply })
  }

  sent
}

fn Link.deliver_newest_reply(edit self) {
  newest = @returning.find_last_where(each => each.due <= @step) else return
  reply = @returning[newest].reply
  @ends.acknowledge(reply)
  @baseline = reply.held
  @returning.remove_range(0, newest + 1)
}

fn Link.draw_fault(edit self) -> (Fate, Int) {
  var rng = random.stream(@faults.seed, @step)
  is_unanswered = @outage < @faults.longest_outage and rng.chance(0.5)
  @outage = if is_unanswered { @outage + 1 } else { 0 }
  if not is_unanswered { return (:acknowledged, rng.below(@faults.jitter + 1)) }
  (if rng.chance(0.5) { :lost } else { :unanswered }, 0)
}
