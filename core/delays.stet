// Counts how long each object has waited. A packet's delays follow from the objects that the packet
// before it deferred.

part of snappack

// What that earlier packet says of one object. One that it didn't defer has no delay.
data Delay {
  packets_missed: u32 = 0,
  // Whether it was left out as `too_large` or `blocked`.
  is_stuck: Bool = false,
}

// Goes through an earlier packet's deferred objects just once, so ask for the ids in order.
data Delays { waiting: [Deferred], next: Int = 0 }

inline fn Delays.find(edit self, id: Int) -> Delay {
  while @next < @waiting.size and @waiting[@next].id < id { @next += 1 }
  if @next == @waiting.size or @waiting[@next].id != id { return Delay {} }
  Deferred { packets_missed, reason, .. } = @waiting[@next]
  Delay { packets_missed, is_stuck: reason is :too_large | :blocked }
}

// Returns a delay once another packet has left the object out.
fn delay_after(packets_missed: u32, reason: Reason) -> u32 {
  if reason == :in_flight { packets_missed } else { packets_missed.saturating_add(1) }
}

// Makes a packet's delays follow from another packet's, once those between them are known to be
// lost.
fn recount(edit deferred: [Deferred], earlier: [Deferred]) {
  var delays = Delays { waiting: earlier }
  for edit each in deferred {
    each.packets_missed = delay_after(delays.find(each.id).packets_missed, each.reason)
  }
}

// Whether a list of deferred objects is in the order that `Delays` needs.
fn has_rising_ids(deferred: [Deferred]) -> Bool {
  claim result == is_in_order(deferred)

  for i in 1..deferred.size {
    if deferred[i - 1].id >= deferred[i].id { return false }
  }

  true
}
