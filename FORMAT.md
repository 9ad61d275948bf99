# The packet format
Bits fill each byte from its lowest, and a number's lowest bit comes first.

## Codes
- **positive(w)** is a number from 1 to 2^w − 1. It's the position of its highest 1, in as many bits as w − 1 takes, and then the bits below that 1.
- **natural** is a number from 0. It's the positive(64) that's one more.
- **values** has a bit for each field of the object's kind, which is 1 if the field has changed. Each 1 is followed at once by the difference, as a positive of the field's width. The difference wraps at that width, and −1, 1, −2, 2… are written as 1, 2, 3, 4… A new object's values are differences from 0. A reference is 63 bits wide.
