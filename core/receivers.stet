// The player's side of a link that loses, repeats and reorders packets.

import ./acknowledgments { Acknowledgment, max_tracked }
import ./packets { BadPacket }
import ./seals
import ./snapshots { Snapshot }
import ./versions { Version, carries, changes_from, gives }

pub type Receiver {
  // What the player holds, at the tick of the last packet that was taken.
  world: Snapshot,
  // What they held at that packet's baseline tick. The sender never goes back to an older one.
  baseline: Snapshot,
  // The tracked packets that were taken since then, newest first.
  taken: List<Int> = [],
  // What those packets carried, from which any later baseline can be rebuilt.
  carried: List<Version> = [],
}
  claim every j, tick in @taken {
    0 <= tick <= @world.tick() and every i in 0..j { @taken[i] > tick }
  }

  // It remembers only so many packets, whatever it's given.
  claim @taken.size <= max_tracked and every version in @carried { @taken.has(version.tick) }

pub data Taken {
  // What the player now holds.
  world: Snapshot,
  // The ids at which that differs from what they held before, in order.
  changed: List<Int>,
  // Give this to the sender.
  acknowledgment: List<u8>,
}

// The sender has to start from the same snapshot.
export fn Receiver.new(start: Snapshot) -> Receiver { Receiver { world: start, baseline: start } }

// Takes a packet that's newer than the last one taken. Returns none for one that's late or
// repeated.
export fn Receiver.receive(edit self, packet: [u8]) -> Taken? fails BadPacket {
  // A panic would end the host's process.
  claim never panics

  // It only moves forward, and whatever is refused or ignored changes nothing.
  claim if succeeds and result is some(outcome) {
    outcome.world == @world
      and @world.tick() == packets.header(packet).tick > (old self).world.tick()
  } else {
    identical(self, old self)
  }

  // The objects that the packet carries become as it has them, and all others stay as they were.
  claim if succeeds and result is some(outcome) {
    news = packets.read_sender_packet(@baseline, packet).versions
    every id: Int {
      (before, after) = ((old self).world.get(id), @world.get(id))
      outcome.changed.has(id) == (after != before)
        and if carries(news, id) { gives(news, id, after) } else { after == before }
    }
  }

  claim if succeeds { seals.unseal(:packet, packet) is not none }
  claim if succeeds and result is none { packets.header(packet).tick <= @world.tick() }

  ticks = packets.sender_header(packet)
  if ticks.tick <= @world.tick() { return none }

  baseline = @held_at(ticks.baseline_tick)
  arrived = packets.read_sender_packet(baseline, packet)
  changes = changes_from(@world, arrived.versions)
  changed = changes.map(change => change.object.id)
  world = @world.after(ticks.tick, changes) catch _ { fail :malformed }

  var taken = @taken.filter(tick => tick > ticks.baseline_tick)
  if arrived.is_tracked { taken.insert(0, ticks.tick) }

  // No sender does this, but forged packets could fill the player's memory.
  if taken.size > max_tracked { fail :malformed }

  acknowledgment = Acknowledgment { tick: ticks.tick, mark: seals.mark_of(world), taken }.to_bytes()
  @carried.retain(version => version.tick > ticks.baseline_tick)
  @carried.append(arrived.versions)
  (@world, @baseline, @taken) = (world, baseline, taken)
  Taken { world, changed, acknowledgment }
}

fn Receiver.held_at(self, tick: Int) -> Snapshot fails BadPacket {
  if not @baseline.tick() <= tick <= @world.tick() { fail :wrong_baseline(tick) }
  count = @carried.partition_point(version => version.tick <= tick)
  @baseline.after(tick, changes_from(@baseline, @carried[..count])) catch _ { fail :malformed }
}
