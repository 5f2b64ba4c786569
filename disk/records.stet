// Labels, tags, directory entries and journal entries all end with a checksum of their other bytes.

import crc

pub const checksum_size = 4

pub fn checksum(bytes: [u8]) -> u32 { crc.crc32c(0, bytes) }

pub fn stamp(edit record: [u8]) {
  require record.size >= checksum_size

  end = record.size - checksum_size
  record.store_le32(end, checksum(record[..end]))
}

pub fn is_intact(record: [u8]) -> Bool {
  require record.size >= checksum_size

  end = record.size - checksum_size
  record.load_le32(end) == checksum(record[..end])
}

// There's no early exit, so that the loop is vectorized.
pub simd fn is_blank(bytes: [u8]) -> Bool {
  var seen: u8 = 0
  for byte in bytes { seen |= byte }
  seen == 0
}
