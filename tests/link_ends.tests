// The server and the player at the ends of a link, for each way of using the library. They check
// that the server's account of the player is exact.

import /core/packets { decode, header }
import /core/receivers { Receiver, Taken }
import /core/snapshots { Snapshot }
import /snappack { Deferred, Encoded, Priority, Sender, encode }

pub type Way = encode | sender

// What the server has to go on once a packet is acknowledged.
pub data Reply {
  held: Snapshot,
  // A sender is given these.
  bytes: List<u8> = [],
  // `encode` is given these.
  deferred: List<Deferred> = [],
}

pub type Ends = with_sender(SenderEnds) | with_encode(EncodeEnds)

pub data SenderEnds { sender: Sender, receiver: Receiver }

pub data EncodeEnds {
  acknowledged: Reply,
  // What the player has decoded, and may still need as a baseline.
  history: List<Snapshot>,
}

pub fn Ends.new(start: Snapshot, way: Way) -> Ends {
  match way {
    :sender => :with_sender(SenderEnds { sender: Sender.new(start), receiver: Receiver.new(start) })
    :encode => :with_encode(EncodeEnds { acknowledged: Reply { held: start }, history: [start] })
  }
}

// Returns the packet, and the player's reply. `decode` is tried even on a packet that's lost.
pub fn Ends.exchange(
  edit self,
  world: Snapshot,
  priorities: [Priority],
  budget: Int,
  hidden: [Int],
  is_lost: Bool,
) -> (Encoded, Reply?) {
  match edit self {
    :with_sender(ends) => {
      sent = ends.sender.send_hiding(world, priorities, budget, hidden)
      if is_lost { return (sent, none) }
      taken = take_packet(edit ends.receiver, sent.packet)
      (sent, Reply { held: taken.world, bytes: taken.acknowledgment })
    }
    :with_encode(ends) => {
      expect hidden.is_empty()
      sent = encode(ends.acknowledged.held, ends.acknowledged.deferred, world, priorities, budget)
      held = ends.decode_and_keep(sent.packet, is_lost)
      expect held == sent.state
      (sent, Reply { held, deferred: sent.deferred })
    }
  }
}

pub fn Ends.acknowledge(edit self, reply: Reply) {
  match edit self {
    :with_sender(ends) => {
      expect ends.sender.acknowledge(reply.bytes)
      expect ends.sender.acknowledged() == reply.held
    }
    :with_encode(ends) => ends.acknowledged = reply
  }
}

pub fn take_packet(edit receiver: Receiver, packet: [u8]) -> Taken {
  receiver.receive(packet) else panic("a new packet was ignored")
}

fn EncodeEnds.decode_and_keep(edit self, packet: [u8], is_lost: Bool) -> Snapshot {
  named = header(packet).baseline_tick
  @history.retain(snapshot => snapshot.tick() >= named)
  held = decode(@history[0], packet).snapshot
  if not is_lost { @history.push(held) }
  held
}
