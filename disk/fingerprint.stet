// A file's entry sums up the versions of its blocks, so that a mount can tell when one has been
// lost and another version of it is there instead. Nothing points to a block, so they can still
// move.

import ./records

// An entry has three bytes to spare, and this is the largest prime that fits in them.
const modulus = 16_777_213

pub data Fingerprint { sum: Int where 0 <= it < modulus = 0 }

// With this many more blocks of a version, or fewer if it's negative.
pub fn Fingerprint.plus(self, blocks: Int, version: u64) -> Fingerprint {
  weight = Int(records.checksum(version.le_bytes()))
  Fingerprint { sum: (@sum + blocks % modulus * weight).floor_mod(modulus) }
}

// This is never zeros, which stand for no fingerprint.
pub fn Fingerprint.encode(self) -> [u8; 3] {
  bytes = u32(@sum + 1).le_bytes()
  [bytes[0], bytes[1], bytes[2]]
}

pub fn Fingerprint.decode(bytes: [u8]) -> Fingerprint? {
  require bytes.size == 3

  sum = Int(bytes.load_le16(0)) + (Int(bytes[2]) << 16) - 1
  if 0 <= sum < modulus { Fingerprint { sum } } else { none }
}
