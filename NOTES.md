# Notes

## Open questions
- **Should a world with a dangling reference be refused, or sent in part?** It's refused when its snapshot is made, and the error names the object. A backend that hides objects from a player has to clear the references to them.
- **What should happen to a change that no packet of this budget can hold?** It may be one large object, or objects that refer to each other in a cycle. Splitting it would break rule 2 or 3, so it's deferred as `too_large` until the backend gives a larger budget.
- **May a deferred object appear to move backward?** It keeps its state from the acknowledged baseline, which can be older than what an unacknowledged packet showed. The library is told nothing of packets in flight, so it leaves smoothing to the client, and tells it which objects each packet carried.

## Rules that must always hold
1. A player who decodes a packet against the baseline that it names holds exactly the state that the server predicted.
2. An object's update arrives whole or not at all, and each one that's left out is reported as deferred.
3. A player never holds a reference to an object that they don't have.
4. No packet is larger than its budget.
5. Important and long-delayed objects go first, and nothing that could be sent waits forever.
6. A damaged packet, or one for another baseline, is refused, and no packet crashes the receiver.

## Other rules
- Ticks don't wrap, and a world's tick has to be later than its baseline's. Tick 0 is the empty baseline's, so the first world to send is at tick 1.
- A budget that's too small for a packet with no changes is refused, and the failure gives the size that's needed. A world that hasn't changed still gives a packet, so that the baseline can advance.
- An id that comes back with another kind is a new object, which replaces the old one in one change. Objects that refer to the new one wait for it, and it waits for those that are letting go of the old one. An id that comes back with the same kind is an update.
- If an id has several priorities, the highest counts. Listing an id that isn't in the world is no error.
- Delays are counted along acknowledged baselines, so a lost packet neither adds to one nor resets it.
- A change that's `too_large` or `blocked` lends no urgency to the changes that it needs.
