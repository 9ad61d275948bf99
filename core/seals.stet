// How a sender and a receiver check each other's messages. A checksum catches damage, and a mark
// catches a snapshot that differs. They're apart because a late message's snapshot is gone.

import crc
import ./snapshots { Snapshot }

pub type Message = packet | acknowledgment

// Every message ends with a checksum of this size, and so does a packet from `encode`.
pub const checksum_bytes = 4

pub fn seal(message: Message, take body: List<u8>) -> List<u8> {
  body.put_le32(checksum(message, body))
  body
}

// Returns the body, unless the bytes are damaged or are another sort of message.
pub fn unseal(message: Message, bytes: [u8]) -> [u8]? {
  body = try bytes.slice(0, bytes.size - checksum_bytes)
  if bytes.load_le32(body.size) == checksum(message, body) { body } else { none }
}

fn checksum(message: Message, body: [u8]) -> u32 {
  tag: u8 = match message {
    :packet => 'P'
    :acknowledgment => 'A'
  }

  crc.crc32c(crc.crc32c(0, [tag]), body)
}

pub const mark_bits = 32

pub fn mark_of(snapshot: Snapshot) -> u32 { u32.wrap(snapshot.fingerprint) }
