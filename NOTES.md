# Notes

## Rules that must always hold
With a sender, "the world" leaves out the objects that are hidden from that player in that packet.

1. A player who decodes a packet against the baseline that it names holds exactly the state that the server predicted. So does a receiver that has taken every packet in flight. Whichever packets arrive, a sender's account of an acknowledged tick is exactly what the player held.
2. An object's update arrives whole, or else is reported as deferred. A deferred object keeps its acknowledged state with `decode`, and its latest state with a receiver, so a player never holds a state of an object that the world never had. A sender defers an object exactly when, after this packet and any losses, the player's copy could differ from the world's.
3. A player never holds a reference to an object that they don't have. A reference from a visible object to a hidden one is never altered, and neither hides its holder nor fails the call. A change that would give the player such a reference waits as `blocked`. If they already have it, the holder goes on being updated, and the hidden object's removal waits as `blocked`.
4. No packet is larger than its budget. Nothing is deferred if everything fits, fewer than 64 packets are in flight, and no visible object refers to a hidden one.
5. Important and long-delayed objects go first. An important object keeps being updated while an unrelated removal takes many packets. If it needs other changes, that holds while they fit with it in what the late removals' half leaves.
6. Nothing starves, and dead objects don't pile up. No change that fits in a packet with all that it needs waits forever, whatever the other objects do, and nor does one that needs several packets, if its needs stay the same. While the world's size stays bounded and the budget can carry its removals, so does the number of dead objects at the player, whatever the round trip. Rules 2 to 4 come first, so these changes may wait for good:
   - A change that's `too_large`, alone or with its cycle. Such a cycle may be of dead objects, or of new ones that once fitted and have grown. It may also be of linked objects that change kind, even where neither world has a cycle.
   - A change that needs more than a packet, while those needs keep being replaced or added to.
   - A change that's lost every time. Losses that keep exactly in step with the round trip can do that, while a sender has no spare room for repeats.
   - A change that a reference to a hidden object blocks.
   - Any change that needs one of these. That includes the removal of all that the player's old copy of such an object leads to, so those dead objects stay, and may grow in number.
7. A receiver takes any sound packet that's newer than the last one taken, whichever others were lost. Nothing goes back in time for its player: no object returns to an older state, and none vanishes or reappears unless it did so in the world.
8. A damaged packet, or one for another baseline, is refused. So is an acknowledgment that's damaged, lists a tick twice, lists more than 128 ticks, or is of a tick later than the last one sent. No bytes crash either side, and whatever is refused or ignored changes nothing. No acknowledgment takes much longer than a true one, beyond the time to read its bytes once.
9. No packet depends on the kind or the values that an object has while it's hidden. Nor does any depend on the priority of an id that's hidden or not in the world, if the player can't be holding it.
10. Whatever the library makes is freed once the caller has let go of it, whether the call succeeded or threw. A server or a player that keeps a bounded history uses bounded memory for a bounded state, however many calls it makes, and however many of them are refused. Neither a sender's memory nor a receiver's grows, however long the silence.

## Other rules
- Ticks don't wrap, and a world's tick has to be later than its baseline's. Tick 0 is the empty baseline's, so the first world to send is at tick 1.
- A budget that's too small for a packet with no changes is refused, and the failure gives the size that's needed. A world that hasn't changed still gives a packet, so that the baseline can advance.
- An id that comes back with another kind is a new object, which replaces the old one in one change. Objects that refer to the new one wait for it, and it waits for those that are letting go of the old one. An id that comes back with the same kind is an update.
- If an id has several priorities, the highest counts. Listing an id that isn't in the world is no error.
- With `encode`, delays are counted along acknowledged baselines, so a lost packet neither adds to one nor resets it.
- A cycle of changes is as urgent as its most urgent member, and can be lent urgency if any member has waited long enough.
- A large cycle is hurried only if the player holds at least two of its members. Its size is that of a whole packet with nothing else in it, and it lends as its longest-waiting member would.
- A change that's `too_large` or `blocked` lends no urgency to the changes that it needs.
- At equal urgency, a change whose urgency is its own goes before one whose urgency is lent. A need that holds several equal urgencies passes that urgency on as far as any of them reaches.
- The late removals' half is of the room for changes. It counts each change whose urgency is only a late removal's, with the needs that it brings, and the one that crosses the half still goes. A hurried cycle and its needs are outside it, and don't wait for removals in flight.
- A change's needs cover every copy of an object that the player could hold, whether acknowledged or in flight. So a change can be `too_large` or `blocked` on account of changes in flight, and then that clears once they're acknowledged.
- A change that's in flight is deferred as `in_flight` even if it no longer fits the budget. It keeps the delay that it has, which is 0 unless it changed again, waited and changed back.
- Repeats take their turns after all other changes, and in the usual order among themselves. They pass loans on, but their own urgency hurries no other change, and they never jump the queue.
- With a sender, one packet in each period of 128 ticks lets a change jump the queue, and another does if that one is known to be lost. A packet that's empty because 64 are in flight doesn't use up the jump.
- With a sender, the members of a cycle that "the player holds" are those that they've acknowledged.
- A pile is a set of removals that are linked and don't fit in one packet. It leaves out any that needs something other than removals and repeats, or a change that the last packet deferred as `too_large` or `blocked`.
- A pile leads along the references in the world and in every copy that the player could hold. It leads from a dead object to a living one only if that removal isn't in flight, and has waited under half as long as the longest in any pile. Once it has led to a new object, that object counts as a start too, for as long as it's new and there's any pile.
- An object is new if its creation was unacknowledged while there was a pile. Its age counts the packets sent since it was acknowledged. It gains a reference if no copy that the player could hold has that target, so its first copy is never held back.
- A change that's held back still lends its urgency, and those that need it wait as `no_room` too.
- A packet that only repeats changes is in flight like any other.
- A packet with no changes counts toward delays like any other, unless 64 such packets are already unsettled. Then it neither adds to a later delay nor resets one, even if it's taken.
- While 64 packets are in flight, a change that they already carry stays `in_flight`. `too_large` and `blocked` keep their reasons too.
- A reference from a visible object to a hidden one blocks the visible one's change if any copy that the player could hold lacks it, and the hidden one's removal if any has it. It doesn't matter which field it's in. A change that's also too large is `too_large`, and one that's in flight is `in_flight`.
- The priority of a hidden or dead id counts for as long as the player could be holding it, whether acknowledged or in flight. It sets the level of its removal, and counts toward the highest level in the list.
- An acknowledgment is also refused if it lists a packet that wasn't sent, or if the player's world isn't what the listed packets lead to. Damage is refused even in a packet or an acknowledgment that's late.
