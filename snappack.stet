// Encodes a game world as differences from the snapshot that a player last acknowledged.

import ./core/packets
