// Lets a volume tell whether it's still the latest. Device 0 counts the mounts, and a volume's
// lease is what that count and the label beside it were once its own mount had been counted.
//
// The count never goes back, or an older volume would come to life again. So it outlasts a format,
// and it's kept in two copies, since a power cut may tear the one that's being written. If a
// format has another disk as device 0, it's the label's generation that differs.

import ../devices { Devices }
import ./labels { volume_id_at }
import ./layout { count_size, counts_end, counts_offset }
import ./records

pub type Lease { seen: [u8; counts_end - volume_id_at] }

// Ends every earlier lease, durably.
pub fn Lease.acquire() -> Lease {
  // An attempt that failed may have left one copy unflushed, and then a power cut could tear both.
  Devices.flush(0)
  var copies = [u8(0); 2 * count_size]
  Devices.read(0, counts_offset, edit copies)
  first = decode(copies[..count_size])
  second = decode(copies[count_size..])

  // Only a forged count could wrap, and a format has to accept whatever a device holds.
  var next = [u8(0); count_size]
  next.store_le64(0, max(first, second) +% 1)
  records.stamp(edit next)

  // The better copy isn't touched until the other is durable.
  for at in if first <= second { [0, 1] } else { [1, 0] } {
    Devices.write(0, counts_offset + at * count_size, next)
    Devices.flush(0)
  }

  current()
}

pub fn Lease.is_current(self) -> Bool { self == current() }

// The number of the mount that acquired this lease.
pub fn Lease.mount_number(self) -> u64 {
  decode(@seen[counts_offset - volume_id_at..][..count_size])
}

// The start of this mount's own range, which has 2^32 ids and versions (see `Tree.next_serial`).
pub fn Lease.first_serial(self) -> u64 { @mount_number() <<% 32 }

fn current() -> Lease {
  var seen = [u8(0); counts_end - volume_id_at]
  Devices.read(0, volume_id_at, edit seen)
  Lease { seen }
}

// A copy that's torn, or has never been written, counts no mounts.
fn decode(count: [u8]) -> u64 {
  if records.is_intact(count) { count.load_le64(0) } else { 0 }
}
