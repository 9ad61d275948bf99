// A sender and its receiver, on a link whose acknowledgments take some ticks.

import /core/receivers { Receiver, Taken }
import /core/snapshots { Snapshot }
import /snappack { Encoded, Priority, Sender }

pub type Fate = acknowledged | unanswered | lost

pub data Reply { due: Int, sent: Encoded, taken: Taken }

pub data Session {
  sender: Sender,
  receiver: Receiver,
  held: Snapshot,
  // Packet t's acknowledgment arrives just before packet t + `round_trip` is sent.
  round_trip: Int,
  budget: Int,
  step: Int = 0,
  replies: List<Reply> = [],
}

pub fn Session.new(start: Snapshot, round_trip: Int = 6, budget: Int = 1200) -> Session {
  (sender, receiver) = (Sender.new(start), Receiver.new(start))
  Session { sender, receiver, held: start, round_trip, budget }
}

pub fn take_packet(edit receiver: Receiver, packet: [u8]) -> Taken {
  receiver.receive(packet) else panic("a new packet was ignored")
}

// It checks the packet's size, and the sender's account after each acknowledgment.
pub fn Session.send(
  edit self,
  world: Snapshot,
  priorities: [Priority] = [],
  fate: Fate = :acknowledged,
  extra_delay: Int = 0,
  hidden: [Int] = [],
) -> Encoded {
  @step += 1
  if @replies.find_last_where(reply => reply.due <= @step) is some(newest) {
    expect @sender.acknowledge(@replies[newest].taken.acknowledgment)
    expect @sender.acknowledged() == @replies[newest].taken.world
    @replies.remove_range(0, newest + 1)
  }

  sent = @sender.send_hiding(world, priorities, @budget, hidden)
  expect sent.packet.size <= @budget
  if fate == :lost { return sent }

  taken = take_packet(edit @receiver, sent.packet)
  @held = taken.world
  if fate == :acknowledged {
    @replies.push(Reply { due: @step + @round_trip + extra_delay, sent, taken })
  }

  sent
}
