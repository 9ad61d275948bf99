# Notes

## Rules that must always hold
With a sender, "the world" leaves out the objects that are hidden from that player in that packet.

1. A player who decodes a packet against the baseline that it names holds exactly the state that the server predicted. So does a receiver that has taken every packet in flight. Whichever packets arrive, a sender's account of an acknowledged tick is exactly what the player held.
2. An object's update arrives whole, or else is reported as deferred. A deferred object keeps its acknowledged state with `decode`, and its latest state with a receiver, so a player never holds a state of an object that the world never had. A sender defers an object exactly when, after this packet and any losses, the player's copy could differ from the world's. That includes one that came and went, or changed and changed back, in flight.
3. A player never holds a reference to an object that they don't have. A reference from a visible object to a hidden one is never altered, and neither hides its holder nor fails the call. A change that would give the player such a reference waits as `blocked`. If they already have it, the holder goes on being updated, and the hidden object's removal waits as `blocked`.
4. No packet is larger than its budget. Nothing is deferred if everything fits, fewer than 64 packets are in flight, and no visible object refers to a hidden one.
5. Important and long-delayed objects go first. An important object keeps being updated while an unrelated removal takes many packets. If it needs other changes, that holds while they fit with it in what the late removals' share leaves.
6. Nothing starves, and dead objects don't pile up. No change that fits in a packet with all that it needs waits forever, whatever the other objects do, and nor does one that needs several packets, if its needs stay the same. While the world's size stays bounded and the budget can carry its removals, so does the number of dead objects at the player, whatever the round trip. Rules 2 to 4 come first, so these changes may wait for good:
   - A change that's `too_large`, alone or with its cycle. Such a cycle may be of dead objects, or of new ones that once fitted and have grown. It may also be of linked objects that change kind, even where neither world has a cycle.
   - A change that needs more than a packet, while those needs keep being replaced or added to.
   - A change that's lost every time. Losses that keep exactly in step with the round trip can do that, while a sender has no spare room for repeats.
   - A change that a reference to a hidden object blocks.
   - Any change that needs one of these. That includes the removal of all that the player's old copy of such an object leads to, so those dead objects stay, and may grow in number.
7. A receiver takes any sound packet that's newer than the last one taken, whichever others were lost. Nothing goes back in time for its player: no object returns to an older state, and none vanishes or reappears unless it did so in the world.
8. A damaged packet, or one for another baseline, is refused. So is an acknowledgment that's damaged, lists a tick twice, lists more than 128 ticks, or is of a tick later than the last one sent. No bytes crash either side, and whatever is refused or ignored changes nothing. No acknowledgment takes much longer than a true one, beyond the time to read its bytes once.
9. No packet depends on the kind or the values that an object has while it's hidden. Nor does any depend on the priority of an id that's hidden or not in the world, if the player can't be holding it.
10. Whatever the library makes is freed once the caller has let go of it, whether the call succeeded or threw. A server or a player that keeps a bounded history uses bounded memory for a bounded state, however many calls it makes, and however many of them are refused. Neither a sender's memory nor a receiver's grows, however long the silence.

## Other rules
### Calls
- Ticks don't wrap, and a world's tick has to be later than its baseline's. Tick 0 is the empty baseline's, so the first world to send is at tick 1.
- A budget that's too small for a packet with no changes is refused, and the failure gives the size that's needed. A world that hasn't changed still gives a packet, so that the baseline can advance.
- The lists of priorities and of hidden ids may be in any order, and may have repeats and ids that aren't in the world. If an id has several priorities, the highest counts.
- The priority of a hidden or dead id counts only while the player could be holding it, whether acknowledged or in flight. It then sets the level of its removal, and counts toward the highest level in the list.
- An acknowledgment is also refused if it lists a packet that wasn't sent, or if the player's world isn't what the listed packets lead to. Damage is refused even in a packet or an acknowledgment that's late.

### Needs
- An id that comes back with another kind is a new object, which replaces the old one in one change. Objects that refer to the new one wait for it, and it waits for those that are letting go of the old one. An id that comes back with the same kind is an update.
- A change's needs cover every copy of an object that the player could hold, whether acknowledged or in flight. So a chain that's longer than a packet advances by one packet in each round trip. A change can also be `too_large` or `blocked` on account of changes in flight, and then that clears once they're acknowledged.
- A reference from a visible object to a hidden one blocks the visible one's change if any copy that the player could hold lacks it, and the hidden one's removal if any has it. It doesn't matter which field it's in. A hidden object that the player can't be holding is neither carried nor deferred.

### Reasons and delays
- A change that's in flight is deferred as `in_flight`, even if it's also blocked or no longer fits the budget. Otherwise `too_large` comes before `blocked`. While 64 packets are in flight, only what could have gone is `no_room`.
- A delay counts the packets that have left an object out, along acknowledged baselines. A sender counts its unsettled packets too, as if they'd arrive. A packet that's known to be lost neither adds to a delay nor resets it.
- A change that waits as `in_flight` keeps the delay that it has, which is 0 unless it changed again, waited and changed back.
- A packet with no changes counts toward delays, unless 64 such packets are already unsettled. Then it neither adds to a later delay nor resets one, even if it's taken.

### The usual order
- Changes that need each other form a cycle, which goes whole and is as urgent as its most urgent member.
- A change lends its urgency to what it needs, and so on down, as far as each need has missed at least half as many packets as the lender. For a cycle, any member's wait will do. An object that leaves lends to those that have to let go of it, however few packets they've missed. A change that's `too_large` or `blocked` lends nothing.
- A need has a turn of its own, and takes and passes on only the highest urgency that it has. If several tie, it passes that on as far as any of them reaches. At equal urgency, a change whose urgency is its own goes before one whose urgency is lent.
- A cycle is *hurried* once it has missed a packet and takes over half the budget, as a whole packet with nothing else in it. It's then more urgent than any level, and lends as its longest-waiting member would. That only applies if the baseline has at least two of its members, so a cycle of new objects isn't hurried.
- A *repeat* is a change that the player will have if everything in flight arrives. It goes with a change that needs it, or else after all other changes, in the usual order among repeats. It passes loans on, but its own urgency hurries no other change. A packet that has only repeats is in flight too.

### Late removals
- A removal is *late* once it has missed a packet. Late removals go first until they have half of the room for changes, which is their *share*. After that they lend nothing, and come after all other changes apart from repeats.
- The share counts each change whose urgency is only a late removal's, with the needs that it brings. Those go in order of their own urgency, and the one that crosses the half still goes. A hurried cycle and its needs are outside the share.
- If an id goes to an object of another kind, that change's loans count as a removal's, though it keeps its own urgency.
- Whenever the longest-waiting removal has missed an odd number of packets, the most urgent update that needs no other change goes before the share, if it would beat that removal at level 0. An update that needs others waits until they fit together in what's left, or it overtakes the removals.
- With a sender, a removal that has missed two packets doesn't repeat the removals in flight that it needs. It's held back until they're settled, unless it's hurried.

### Cutting a queue
- A *pile* is a set of removals that are linked and don't fit in one packet. It leaves out any that needs something other than removals and repeats, or a change that the last packet deferred as `too_large` or `blocked`.
- While there's a pile, a sender holds back each new object that the pile leads to, if it would gain a reference. New pieces keep arriving, but some keep their unlinked state and may die with it, so they leave as separate chains.
- A pile leads along the references in the world and in every copy that the player could hold. It leads from a dead object to a living one only if that removal isn't in flight, and has waited under half as long as the longest in any pile. Once it has led to a new object, that object counts as a start too, for as long as it's new and there's any pile.
- An object is *new* if its creation was unacknowledged while there was a pile, until its age is 128 packets more than the piles' longest wait. Its age counts the packets sent since it was acknowledged. It gains a reference if no copy that the player could hold has that target, so its first copy is never held back.
- A change that's held back, for a cut or as a late removal, waits as `no_room` unless everything fits. So do those that need it. It still lends its urgency.

### Jumping the queue
- If a packet's tick ÷ 128, rounded down, differs from its baseline's, it starts with the change that has missed the most packets, so that not even a world that keeps growing can starve it. That change has to fit with all that it needs, and be neither a repeat nor held back. Urgency breaks a tie.
- A sender does that in just one packet of each period of 128 ticks, and again if that one is known to be lost. A packet that's empty because 64 are in flight doesn't use up the jump.
