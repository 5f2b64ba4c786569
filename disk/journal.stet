// Changes directory slots atomically. A change is first written to one device's journal, which is
// the moment that it takes effect. It's then applied, and the journal is wiped.
//
// A name only ever goes in the journal of the device that its slot is on. When an entry moves, the
// old slot is given by its position alone, so one journal entry covers both folders.

import ../devices { Device, DeviceSet, Devices }
import ../errors { Damage }
import ./disks { Disks }
import ./entry { slot_size }
import ./layout { Layout, devices_in, journal_offset }
import ./records

// A journal entry has the offset of a slot to fill, the offset and the device of one to empty, and
// the first one's new bytes. An offset of zero means that there's no such slot.
const fill_at = 0
const empty_at = 8
const empty_device_at = 16
const bytes_at = 17
const record_size = bytes_at + slot_size + records.checksum_size

pub data Slot { device: Device, offset: Size }

// Fills a slot, and in the same step empties the one that the entry has left, if any.
pub fn fill(
  disks: Disks,
  permitted: DeviceSet,
  slot: Slot,
  bytes: [u8; slot_size],
  vacated: Slot? = none,
) {
  require permitted.has(slot.device)
  claim before Devices.write(device, _, _) { permitted.has(device) }

  disks.check(slot.device)
  if vacated is some(left) and left.device != slot.device { disks.check(left.device) }

  var record = new_record(vacated)
  record.store_le64(fill_at, u64(slot.offset))
  record[bytes_at..bytes_at + slot_size].copy_from(bytes)
  commit(slot.device, edit record)
}

// Finishes a change that was interrupted, or wipes it if it never wholly reached the journal.
pub fn recover(layouts: [Layout]) {
  for device in devices_in(layouts) {
    var record = [u8(0); record_size]
    Devices.read(device, journal_offset, edit record)
    if records.is_blank(record) { continue }

    if records.is_intact(record) {
      if not is_in_range(layouts, device, record) { fail Damage.bad_bytes(device, journal_offset) }
      apply(device, record)
    }

    wipe(device)
  }
}

// What a slot will hold once its own device's journal has been replayed. This changes nothing.
pub fn peek(slot: Slot) -> [u8; slot_size] {
  var record = [u8(0); record_size], bytes = [u8(0); slot_size]
  Devices.read(slot.device, journal_offset, edit record)
  if records.is_intact(record) and record.load_le64(fill_at) == slot.offset {
    bytes.copy_from(record[bytes_at..bytes_at + slot_size])
  } else {
    Devices.read(slot.device, slot.offset, edit bytes)
  }

  bytes
}

fn new_record(vacated: Slot?) -> [u8; record_size] {
  var record = [u8(0); record_size]
  if vacated is some(slot) {
    record.store_le64(empty_at, u64(slot.offset))
    record[empty_device_at] = u8(slot.device)
  }

  record
}

fn commit(device: Device, edit record: [u8; record_size]) {
  records.stamp(edit record)
  Devices.write(device, journal_offset, record)
  Devices.flush(device)
  apply(device, record)
  wipe(device)
}

fn apply(device: Device, record: [u8; record_size]) {
  // Only the first format wrote entries that fill no slot (see formats.stet).
  to_fill = Int(record.load_le64(fill_at))
  if to_fill != 0 {
    Devices.write(device, to_fill, record[bytes_at..bytes_at + slot_size])
    Devices.flush(device)
  }

  to_empty = Int(record.load_le64(empty_at))
  if to_empty != 0 {
    Devices.wipe(record[empty_device_at], to_empty, slot_size)
    Devices.flush(record[empty_device_at])
  }
}

fn wipe(device: Device) {
  Devices.wipe(device, journal_offset, record_size)
  Devices.flush(device)
}

fn is_in_range(layouts: [Layout], device: Device, record: [u8; record_size]) -> Bool {
  layouts.get(record[empty_device_at]) is some(other)
    and record.load_le64(empty_at) <= other.size() - slot_size
    and record.load_le64(fill_at) <= layouts[device].size() - slot_size
}
