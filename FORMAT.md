# The packet format
Bits fill each byte from its lowest, and a number's lowest bit comes first.

## Codes
- **positive(w)** is a number from 1 to 2^w − 1. It's the position of its highest 1, in as many bits as w − 1 takes, and then the bits below that 1.
- **natural** is a number from 0. It's the positive(64) that's one more.
- **values** has a bit for each field of the object's kind, which is 1 if the field has changed. Each 1 is followed at once by the difference, as a positive of the field's width. The difference wraps at that width, and −1, 1, −2, 2… are written as 1, 2, 3, 4… A new object's values are differences from 0. A reference is 63 bits wide.

## A packet from `encode`
| Part | Code |
|-|-|
| The baseline's tick | natural |
| The packet's tick, less the baseline's, less 1 | natural |
| How many edits there are | natural |
| The split, s, if there are any edits | 6 bits |
| Each edit, in order of position | position, action |
| How many creations there are | natural |
| Each creation | its id as a natural, kind, values |
| Padding to a whole byte | zeros |
| The checksum | 32 bits |

- An edit's **position** is its object's place among those of the baseline, in order of id, from 0. It's in Elias–Fano code: as many 0s as `position >> s` has grown since the edit before, then a 1, and then the low s bits. So the positions' total size depends only on their count and the last of them, and the encoder knows the exact size of a packet while it chooses changes in any order.
- An **action** is 1 and values for an update; 0, 0 for a removal; or 0, 1, kind and values for an object of another kind that takes over the id.
- A **kind** takes as many bits as the schema's highest kind does.
- The **checksum** is the CRC-32C of the baseline's fingerprint, as 8 bytes, followed by the rest of the packet.

## A packet from a sender
| Part | Code |
|-|-|
| The baseline's tick, which is the latest that was acknowledged | natural |
| The packet's tick, less the baseline's, less 1 | natural |
| The baseline's mark | 32 bits |
| Whether the packet is tracked | 1 bit |
| Each withdrawal | 1, and its id as a natural |
| The end of the withdrawals | 0 |
| The edits and the creations, with their counts | as above |
| Padding to a whole byte | zeros |
| The CRC-32C of the letter `P`, followed by the rest of the packet | 32 bits |

- The baseline is what the player held at its tick. Changes are read against it, and then overwrite what the player holds now. So an update may have no changed field, which puts the object back as it is in the baseline.
- A **withdrawal** removes an object that isn't in the baseline, if the player has it.
- A snapshot's **mark** is the low 32 bits of its fingerprint.
- Both sides remember a **tracked** packet until it's settled. Every packet with changes is tracked. So is one without, unless 64 tracked ones without are unsettled. So at most 128 are later than a baseline.

## An acknowledgment
| Part | Code |
|-|-|
| The tick of the packet that was just taken | natural |
| The mark of what the player then holds | 32 bits |
| How many tracked packets they've taken that are later than its baseline | natural |
| Each of those, newest first | how far its tick is below the one before it here, as a natural |
| Padding to a whole byte | zeros |
| The CRC-32C of the letter `A`, followed by the rest of the acknowledgment | 32 bits |

One that lists a tick twice, or more than 128 ticks, is damaged.

## A snapshot's fingerprint
It's the sum of the schema's hash and each object's, in 64 bits that wrap. A hash starts at 0, and each number n takes it from h to `mix((h + 0x9e3779b97f4a7c15) ^ n)`, where `mix` is SplitMix64's.
- An object's numbers are its id, its kind and its values.
- A schema's are 0, the running total of fields after each kind, and then each field's role and width. The roles are 0 for unsigned, 1 for signed and 2 for a reference.
