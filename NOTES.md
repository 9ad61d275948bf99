# Notes

## Open questions
- **May an object whose needs keep being replaced hold up the removal of what it used to refer to?** It does. It keeps its acknowledged state, so that removal would break rule 3. The removal counts as one that the budget can't carry, since it needs the object's change and all that this needs. The same goes for whatever those dead objects refer to, so they can grow in number if they lead into a list that keeps gaining members at its far end. That breaks rule 7 as a user would read it: one such unit, in a world of 311, adds a dead object on every tick. The alternative is to let the encoder remove the stale object until it can be sent, which gives up "a deferred object keeps its acknowledged state".
- **May dead objects stay for good when their cycle is larger than a packet?** They do, as `too_large`, and so does all that they lead to. If a doubly linked trail loses 3,500 pieces at once, at 1,200 bytes, every later piece stays too. The alternative is to let the encoder clear a dead object's references, so that the cycle can leave in parts. The player would briefly hold a state that the world never had.
- **Should a growing cycle of new objects be hurried before it outgrows a packet?** It isn't, so on a busy link a growing doubly linked list can become `too_large` and never arrive. Hurrying it would let unimportant creations take most of the packets.
- **Should linked objects that change kind have to go together?** They do, so that no reference meets a kind that it never had. A chain of 1,000 that all change kind is then `too_large` at 1,200 bytes, though neither world has a cycle. The alternative is to ask only that the id exists.

## Rules that must always hold
1. A player who decodes a packet against the baseline that it names holds exactly the state that the server predicted.
2. An object's update arrives whole or not at all, and each one that's left out is reported as deferred.
3. A player never holds a reference to an object that they don't have.
4. No packet is larger than its budget.
5. Important and long-delayed objects go first. No change that fits in a packet with all that it needs waits forever, whatever the other objects do, and nor does one that needs several packets, if its needs stay the same.
6. A damaged packet, or one for another baseline, is refused, and no packet crashes the receiver.
7. While the world's size stays bounded and the budget can carry its removals, dead objects don't pile up without limit at the player.

## Other rules
- Ticks don't wrap, and a world's tick has to be later than its baseline's. Tick 0 is the empty baseline's, so the first world to send is at tick 1.
- A budget that's too small for a packet with no changes is refused, and the failure gives the size that's needed. A world that hasn't changed still gives a packet, so that the baseline can advance.
- An id that comes back with another kind is a new object, which replaces the old one in one change. Objects that refer to the new one wait for it, and it waits for those that are letting go of the old one. An id that comes back with the same kind is an update.
- If an id has several priorities, the highest counts. Listing an id that isn't in the world is no error.
- Delays are counted along acknowledged baselines, so a lost packet neither adds to one nor resets it.
- A cycle of changes is as urgent as its most urgent member, and can be lent urgency if any member has waited long enough.
- A large cycle is hurried only if the player holds at least two of its members. Its size is that of a whole packet with nothing else in it, and it lends as its longest-waiting member would.
- A change that's `too_large` or `blocked` lends no urgency to the changes that it needs.
- At equal urgency, a change whose urgency is its own goes before one whose urgency is lent. A need that holds several equal urgencies passes that urgency on as far as any of them reaches.
