// Which devices are the volume's, and how each stands. Device 0 keeps this in a slot of its header,
// from the first time that it changes. Until then, the volume has the devices that it was formatted
// with, all shared.

import ../devices { Device, DeviceSet, Devices, Standing, max_devices }
import ../errors { Damage }
import ./entry { slot_size }
import ./journal { Slot }
import ./layout { BadDevices, Layout, Origin, roster_offset }
import ./records

const slot = Slot { device: 0, offset: roster_offset }
const devices_at = 0
const reserved_at = 8
const retiring_at = 16

pub data Roster {
  origin: Origin,
  devices: DeviceSet,
  reserved: DeviceSet = DeviceSet {},
  retiring: DeviceSet = DeviceSet {},
}

// Returns none if the device isn't in the volume.
pub fn Roster.standing(self, device: Device) -> Standing? {
  if not @devices.has(device) { return none }
  if @retiring.has(device) {
    :retiring
  } else if @reserved.has(device) {
    :reserved
  } else {
    :shared
  }
}

pub fn Roster.with_standing(self, device: Device, standing: Standing) -> Roster {
  claim every other: Device {
    result.standing(other) == if other == device { some(standing) } else { @standing(other) }
  }

  var changed = copy self
  changed.devices.add(device)
  if standing == :reserved { changed.reserved.add(device) } else { changed.reserved.remove(device) }
  if standing == :retiring { changed.retiring.add(device) } else { changed.retiring.remove(device) }
  changed
}

// Reads device 0 alone, and changes nothing, since the other devices haven't been checked yet.
pub fn Roster.load() -> Roster {
  (label, _) = layout.inspect(0)
  if label.number != 0 { fail BadDevices.out_of_place(0) }
  count = Int(label.origin.device_count)
  if not 1 <= count <= max_devices { fail BadDevices.wrong_count }
  if not label.has_roster() {
    return Roster { origin: label.origin, devices: DeviceSet.first(count) }
  }

  decode(label.origin, journal.peek(slot)) else fail Damage.bad_bytes(slot.device, slot.offset)
}

// This is atomic. The first one takes effect with the label's version, since a roster is ignored
// until then, and each later one when it reaches the journal.
pub fn Roster.save(self) {
  claim before Devices.write(device, _, _) { device == 0 }

  journal.fill(DeviceSet.of([0]), slot, @encode())
  layout.require_roster()
}

// Checks each of the volume's devices, and returns their layouts. It reads no other position.
pub fn Roster.layouts(self) -> List<Layout> { @devices.list().map(device => @check(device)) }

// Rules name devices by number, so two that had changed places would each get the other's material.
fn Roster.check(self, device: Device) -> Layout {
  (label, measured) = layout.inspect(device)
  if label.origin.volume_id != @origin.volume_id or label.number != device {
    fail BadDevices.out_of_place(device)
  }

  if label.origin.device_count != @origin.device_count { fail BadDevices.wrong_count }
  if label.block_count != measured.block_count { fail BadDevices.bad_size(device) }
  measured
}

fn Roster.encode(self) -> [u8; slot_size] {
  var bytes = [u8(0); slot_size]
  bytes.store_le64(devices_at, @devices.bits)
  bytes.store_le64(reserved_at, @reserved.bits)
  bytes.store_le64(retiring_at, @retiring.bits)
  records.stamp(edit bytes)
  bytes
}

fn decode(origin: Origin, bytes: [u8; slot_size]) -> Roster? {
  if not records.is_intact(bytes) { return none }

  Roster {
    origin,
    devices: DeviceSet { bits: bytes.load_le64(devices_at) },
    reserved: DeviceSet { bits: bytes.load_le64(reserved_at) },
    retiring: DeviceSet { bits: bytes.load_le64(retiring_at) },
  }
}
