# Reviews

## 2027-01-08, at 84299c7
**No bug found.** All of this was tried through C++, with callers that aren't committed.
- 20,000 drawn games (6 million sends) with hiding, extreme ids, ticks and widths, and budgets from 32. Their links lost, repeated, reordered and damaged packets, with lags of up to about 90 ticks. Budgets, references, `changed` and the sender's account were always right, and nothing went back in time.
- In those games, other kinds and values for the hidden objects never changed a packet. Where no visible object referred to a hidden one, the packets were those of a world without them. Once a world stood still, all that was left waiting was `too_large`, or `blocked` as README.md says.
- 220,000 altered packets and acknowledgments with true checksums, 16 threads sharing snapshots, a chain and a cycle of 1,000,000 objects on a 128 KB stack, ids that are multiples of 2^42, and an object with 10,000 references. Nothing crashed, and no `send` took over 1.3 s.
- With nothing hidden, the bytes and deferrals matched the build from before hiding, on six worlds of 1,000 to 100,000 objects.

### For the owner to decide
These follow from what README.md and NOTES.md say, but could hurt a user. The worst is first. "2→1" is object 2 with a reference to 1, and the budget is 1,200.
1. **A visible object that takes a reference to a hidden one freezes, or never appears.** This is the open question in NOTES.md.
   - The player starts empty, the world is {1→2, 2, 3→1}, and 2 is hidden: an opponent, their card and their unit. After 1,000 packets the player holds nothing.
   - The player holds {1→3, 2, 3}. Then 3 dies, 1 locks on to 2, and 2 is hidden. After 1,000 packets, 1 is still as it was at tick 0, even at level 65,535, and the dead 3 is still there.
2. **A hidden object stays on show while a visible one keeps its reference,** though the ticket says that the player can't tell hiding from a death. The player holds {1→3, 2→1, 3}. Then 3 dies, 1 lets go of it, and 1 is hidden. After 1,000 packets they still have their old 1, and the dead 3. It's the same open question.
3. **Hiding a list that's linked both ways can lose it for good.** A rope of 150 pieces, each with three small numbers and two references, grows by one piece a tick and arrives. It's hidden and then shown. After 1,000 packets the player has no piece, and all are `too_large`. One of 5,000 pieces never leaves when it's hidden. You accepted this limit for births and deaths, but now fog alone reaches it.
4. **A cheat can stall the server with forged acknowledgments.** README.md's advice to authenticate them doesn't stop the player's own client. With 64 full packets in flight, I sent one with a true checksum that lists the same unsettled tick over and over. Refusing it took 6 ms at 1,196 bytes, 0.3 s at 65 KB and 9 s at 750 KB, against 0.4 ms when it lists that tick once. The sender is left as it was, so the cheat can do it again.
5. **A hidden object's priority shows in the packet, even if the player never saw it.** With 50 removals competing against 50 updates at level 1 for 32 bytes, listing such an id at level 9 and not 0 changes the bytes. A level that comes from distance would leak that the object is near. README.md warns of this.
6. **A silent player who is owed 100,000 objects costs 213 MB.** That's as README.md's formula says, and a cheat only has to withhold acknowledgments.

README.md's "up to twice as long", for `send` while the player still holds the hidden half, is low for large worlds. With 100,000 objects it took 21 to 28 ms, against 7 to 10 ms with none hidden.

The limits that you've already settled behave as described: those in tests/limits.tests, and the slow search, which took 2 s at 64,000 bytes.

## 2027-01-08, at e35e0d4
**One bug found.** This review looked at worlds that never stand still, at `encode` and `decode`, and at how a host uses the library. It too went through C++, with callers that aren't committed. With a round trip of R, packet t's acknowledgment arrives just before packet t + R is sent. Nothing is lost, hidden or given a priority unless a case says so.

### The bug: with a sender, a queue's dead pieces pile up without limit
**Input.** There's one kind, with a signed 20-bit field that's always 5, and a reference. Both sides start at tick 0 with ids 1 to 5,000, which refer to nothing and never change. At tick t the world also has a queue, with the ids from 5,001 + 10 × max(0, t − 100) to 5,000 + 10t. Each piece refers to the next id, and the last to nothing. So 10 pieces join on each tick, each lasts 100 ticks, and the world never has over 6,000 objects. The budget is 200, and the round trip is 24.

**The right answer.** The number of dead objects at the player stays bounded, by rule 7 of NOTES.md. The budget can carry the removals: with a round trip of 1, the player keeps up on an average of 104 bytes. None of the rule's exceptions applies, since there's no cycle or loss, nothing is `too_large` or `blocked`, and no change waits for good. README.md lets a long chain advance by one packet in each round trip, but doesn't let dead objects pile up for that.

**What it did.** The player went on getting the new pieces, and gained about three dead ones on each tick. Their removals waited as `no_room`.

| Tick | 1,000 | 5,000 | 10,000 | 15,000 | 20,000 |
|-|-:|-:|-:|-:|-:|
| Dead objects held | 1,710 | 14,162 | 29,834 | 45,440 | 61,037 |

- It's much the same with 2% or 10% of the packets lost at random. If the world stops at tick 4,000, the player catches up at tick 5,613.
- With 100,000 still objects and 12 pieces a tick, a round trip of 12 is enough: 29,586 were dead at tick 10,000.
- At 1,200 bytes, with 100,000 still objects, 55 pieces a tick and a round trip of 24, 28,730 were dead at tick 2,500, and 120,849 at tick 7,500.
- It takes a slow link and a fast queue, and with many nearby settings the pile comes and goes. The first input gave no pile in 40,000 ticks with a round trip of 6, with pieces that aren't linked, or with `encode`.

### For the owner to decide
These follow from what README.md and NOTES.md say, but could hurt a user. The worst is first. Each uses a sender, 1,200 bytes and a round trip of 6. In the first two, objects have three signed 20-bit fields and a reference, both sides start with tick 0's world, and a moving object has 9t in each field.
1. **One death can freeze a crowd, and the player's own ship.** 2,000 moving units refer to a boss, who dies at tick 100. The moving ship refers to nothing, and has level 65,535. Until then the ship is never behind, and no unit is over 9 ticks behind. Afterward the ship falls 24 ticks behind, and units 72, or 148 with a round trip of 12. Listing the dead boss at level 0 makes those 0, 16 and 22, which README.md doesn't suggest.
2. **An object whose state keeps coming round may never be updated.** 500 moving objects have level 9. Another, at level 0, has 900 × (t mod 8) in each field. In 10,000 ticks the player never saw it change, while a moving one at level 0 changed 546 times. Their copy is wrong on seven ticks of eight, but it never has more than 7 packets missed.
3. **One outage can freeze a large object for good.** A piece of terrain has 1,024 unsigned 16-bit fields, and each tick adds 1,000 to the next four, until tick 1,000. Packets take under 200 bytes. If packets 101 to 400 are lost, it's still `too_large` at tick 2,000, and a new sender can't send it either. README.md's advice on `too_large` covers only linked objects.
4. **A receiver gives no sign that the server has restarted its ticks.** One that had taken 1,000 packets ignored a new sender's first 1,000 as late, and only then began to refuse them.

### What else I tried, and found right
- 400,000 drawn calls each of `encode` and `send`, against a reader written from FORMAT.md, with its own fingerprint and checksum. They had up to 257 kinds, kinds with no fields or about 300, any earlier baseline, delays at their limit, and budgets from the least 64-bit number to the greatest. Shuffling the priorities never changed `encode`'s packet, and a budget of just the whole packet's size deferred nothing.
- `encode`'s packets given to a receiver, a sender's given to `decode` and `acknowledge`, and acknowledgments given to `receive`. All were refused.
- The same games on a fiber with a 64 KB stack, and a tenth of them with the caller under the address and undefined-behavior sanitizers. A new thread for each of 30,000 ticks, with the default allocator, kept memory at 4 MB.
- Ids that are reused across kinds, through outages of up to 600 ticks, a schema with no kinds, and README.md's first example.
- 20,000 moving objects with round trips of up to 200. The slowest tick, for both sides together, took 43 ms at 1,200 bytes and 0.6 s at 64,000.
