# Notes

## Open questions
None.

## Rules that must always hold
1. A player who decodes a packet against the baseline that it names holds exactly the state that the server predicted.
2. An object's update arrives whole or not at all, and each one that's left out is reported as deferred. A deferred object keeps its acknowledged state, so a player never holds a state of an object that the world never had.
3. A player never holds a reference to an object that they don't have.
4. No packet is larger than its budget.
5. Important and long-delayed objects go first. No change that fits in a packet with all that it needs waits forever, whatever the other objects do, and nor does one that needs several packets, if its needs stay the same. The exceptions are a change that's `too_large`, alone or with its cycle, one that needs more than a packet while those needs keep being replaced or added to, and any change that needs one of these. So each of the following may wait for good:
   - The removal of what an object's old copy refers to, while that object's needs keep being replaced.
   - The removal of dead objects whose cycle is larger than a packet, and of all that they lead to.
   - A growing cycle of new objects. It isn't hurried, so it may become `too_large` though it once fitted.
   - Linked objects that change kind. They go together, so they're `too_large` if one packet can't hold them all, even where neither world has a cycle.
6. A damaged packet, or one for another baseline, is refused, and no packet crashes the receiver.
7. While the world's size stays bounded and the budget can carry its removals, dead objects don't pile up without limit at the player, except behind a change that rule 5 lets wait for good. Rules 2 and 3 come first, so these dead objects stay, and may grow in number:
   - Those that an object's old copy leads to, while that object's needs keep being replaced or added to.
   - Those whose cycle is larger than a packet, and all that they lead to.
   - Those that the old copy of any other `too_large` or `blocked` object leads to. It may need a cycle of new objects that has outgrown a packet, or be one of too many linked objects that change kind.
8. Whatever the library makes is freed once the caller has let go of it, whether the call succeeded or threw.
9. A server or a player that keeps a bounded history uses bounded memory for a bounded state, however many calls it makes, and however many of them are refused.

## Other rules
- Ticks don't wrap, and a world's tick has to be later than its baseline's. Tick 0 is the empty baseline's, so the first world to send is at tick 1.
- A budget that's too small for a packet with no changes is refused, and the failure gives the size that's needed. A world that hasn't changed still gives a packet, so that the baseline can advance.
- An id that comes back with another kind is a new object, which replaces the old one in one change. Objects that refer to the new one wait for it, and it waits for those that are letting go of the old one. An id that comes back with the same kind is an update.
- If an id has several priorities, the highest counts. Listing an id that isn't in the world is no error.
- Delays are counted along acknowledged baselines, so a lost packet neither adds to one nor resets it.
- A cycle of changes is as urgent as its most urgent member, and can be lent urgency if any member has waited long enough.
- A large cycle is hurried only if the player holds at least two of its members. Its size is that of a whole packet with nothing else in it, and it lends as its longest-waiting member would.
- A change that's `too_large` or `blocked` lends no urgency to the changes that it needs.
- At equal urgency, a change whose urgency is its own goes before one whose urgency is lent. A need that holds several equal urgencies passes that urgency on as far as any of them reaches.
