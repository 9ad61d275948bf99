// A sender and its receiver, on a link whose acknowledgments take some ticks.

import /core/receivers { Receiver, Taken }
import /core/snapshots { Snapshot }
import /snappack { Encoded, Priority, Sender }

pub type Fate = acknowledged | unanswered | lost

pub data Reply { due: Int, taken: Taken }

pub data Session {
  sender: Sender,
  receiver: Receiver,
  held: Snapshot,
  // Packet t's acknowledgment arrives just before packet t + `round_trip` is sent.
  round_trip: Int,
  budget: Int,
  step: Int = 0,
  replies: List<Reply> = [],
}

pub fn Session.new(start: Snapshot, round_trip: Int = 6, budget: Int = 1200) -> Session {
  (sender, receiver) = (Sender.new(start), Receiver.new(start))
  Session { sender, receiver, held: start, round_trip, budget }
}

pub fn take_packet(edit receiver: Receiver, packet: [u8]) -> Taken {
  receiver.receive(packet) else panic("a new packet was ignored")
}

// It checks the packet's size, and the sender's account after each acknowledgment.
pub fn Session.send(
  edit self,
  world: Snapshot,
  priorities: [Priority] = [],
  fate: Fate = :acknowledged,
) -> Encoded {
  @step += 1
  if @replies.first()?.due == @step {
    taken = @replies.remove(0).taken
    expect @sender.acknowledge(taken.acknowledgment)
    expect @sender.acknowledged() == taken.world
  }

  sent = @sender.send(world, priorities, @budget)
  expect sent.packet.size <= @budget
  if fate == :lost { return sent }

  taken = take_packet(edit @receiver, sent.packet)
  @held = taken.world
  if fate == :acknowledged { @replies.push(Reply { due: @step + @round_trip, taken }) }
  sent
}
