# Reviews

## 2027-01-08, at 84299c7
**No bug found.** All of this was tried through C++, with callers that aren't committed.
- 20,000 drawn games (6 million sends) with hiding, extreme ids, ticks and widths, and budgets from 32. Their links lost, repeated, reordered and damaged packets, with lags of up to about 90 ticks. Budgets, references, `changed` and the sender's account were always right, and nothing went back in time.
- In those games, other kinds and values for the hidden objects never changed a packet. Where no visible object referred to a hidden one, the packets were those of a world without them. Once a world stood still, all that was left waiting was `too_large`, or `blocked` as README.md says.
- 220,000 altered packets and acknowledgments with true checksums, 16 threads sharing snapshots, a chain and a cycle of 1,000,000 objects on a 128 KB stack, ids that are multiples of 2^42, and an object with 10,000 references. Nothing crashed, and no `send` took over 1.3 s.
- With nothing hidden, the bytes and deferrals matched the build from before hiding, on six worlds of 1,000 to 100,000 objects.

### For the owner to decide
These follow from what README.md and NOTES.md say, but could hurt a user. The worst is first. "2→1" is object 2 with a reference to 1, and the budget is 1,200.
1. **A visible object that takes a reference to a hidden one freezes, or never appears.** This is the open question in NOTES.md.
   - The player starts empty, the world is {1→2, 2, 3→1}, and 2 is hidden: an opponent, their card and their unit. After 1,000 packets the player holds nothing.
   - The player holds {1→3, 2, 3}. Then 3 dies, 1 locks on to 2, and 2 is hidden. After 1,000 packets, 1 is still as it was at tick 0, even at level 65,535, and the dead 3 is still there.
2. **A hidden object stays on show while a visible one keeps its reference,** though the ticket says that the player can't tell hiding from a death. The player holds {1→3, 2→1, 3}. Then 3 dies, 1 lets go of it, and 1 is hidden. After 1,000 packets they still have their old 1, and the dead 3. It's the same open question.
3. **Hiding a list that's linked both ways can lose it for good.** A rope of 150 pieces, each with three small numbers and two references, grows by one piece a tick and arrives. It's hidden and then shown. After 1,000 packets the player has no piece, and all are `too_large`. One of 5,000 pieces never leaves when it's hidden. You accepted this limit for births and deaths, but now fog alone reaches it.
4. **A cheat can stall the server with forged acknowledgments.** README.md's advice to authenticate them doesn't stop the player's own client. With 64 full packets in flight, I sent one with a true checksum that lists the same unsettled tick over and over. Refusing it took 6 ms at 1,196 bytes, 0.3 s at 65 KB and 9 s at 750 KB, against 0.4 ms when it lists that tick once. The sender is left as it was, so the cheat can do it again.
5. **A hidden object's priority shows in the packet, even if the player never saw it.** With 50 removals competing against 50 updates at level 1 for 32 bytes, listing such an id at level 9 and not 0 changes the bytes. A level that comes from distance would leak that the object is near. README.md warns of this.
6. **A silent player who is owed 100,000 objects costs 213 MB.** That's as README.md's formula says, and a cheat only has to withhold acknowledgments.

README.md's "up to twice as long", for `send` while the player still holds the hidden half, is low for large worlds. With 100,000 objects it took 21 to 28 ms, against 7 to 10 ms with none hidden.

The limits that you've already settled behave as described: those in tests/limits.tests, and the slow search, which took 2 s at 64,000 bytes.
