// Which devices are the volume's, and how each stands. Device 0 keeps this in a slot of its header,
// from the first time that it changes. Until then, the volume has the devices that it was formatted
// with, all shared.

import ../devices { Device, DeviceSet, Devices, Standing, max_devices }
import ../errors { BadDevices, Damage, Refusal }
import ./disks { Disks }
import ./entry { slot_size }
import ./journal { Slot }
import ./labels { Label, Origin }
import ./layout { Layout, block_size, roster_offset }
import ./records

const slot = Slot { device: 0, offset: roster_offset }
const devices_at = 0
const reserved_at = 8
const retiring_at = 16
const count_at = 24
const joined_in_at = 28

pub data Roster {
  origin: Origin,
  devices: DeviceSet,
  reserved: DeviceSet = DeviceSet {},
  retiring: DeviceSet = DeviceSet {},

  // For each number that has ever been used, the `joined_in` of its device's label.
  joined_in: List<u32>,
}

// The first number that has never been used.
pub fn Roster.next_number(self) -> Size { @joined_in.size }

pub spec fn Roster.has_removed(self, device: Device) -> Bool {
  device < @next_number() and not @devices.has(device)
}

// Whether `after` gives a device this standing, and every other the one that it has here.
pub spec fn Roster.changes_only(self, device: Device, standing: Standing?, after: Roster) -> Bool {
  every other: Device {
    after.standing(other) == if other == device { standing } else { @standing(other) }
  }
}

// Returns none if the device isn't in the volume.
pub fn Roster.standing(self, device: Device) -> Standing? {
  if not @devices.has(device) { return none }
  if @retiring.has(device) {
    :retiring
  } else if @reserved.has(device) {
    :reserved
  } else {
    :shared
  }
}

pub fn Roster.with_standing(self, device: Device, standing: Standing) -> Roster {
  claim @changes_only(device, standing, result) and result.joined_in == @joined_in

  var changed = copy self
  changed.devices.add(device)
  if standing == :reserved { changed.reserved.add(device) } else { changed.reserved.remove(device) }
  if standing == :retiring { changed.retiring.add(device) } else { changed.retiring.remove(device) }
  changed
}

// Gives the next number to a device with this label.
pub fn Roster.with_newcomer(self, label: Label, standing: Standing) -> Roster {
  require @next_number() < max_devices
  claim @changes_only(@next_number(), standing, result)
  claim result.next_number() == @next_number() + 1

  Roster { ..@with_standing(@next_number(), standing), joined_in: @joined_in + [label.joined_in] }
}

// The number stays used.
pub fn Roster.without(self, device: Device) -> Roster {
  claim @changes_only(device, none, result) and result.joined_in == @joined_in

  var changed = copy self
  changed.devices.remove(device)
  changed
}

// Reads device 0 alone, and changes nothing, since the other devices haven't been checked yet.
pub fn Roster.load() -> Roster {
  (label, _) = labels.inspect(0)
  if label.number != 0 { fail BadDevices.out_of_place(0) }
  count = Int(label.origin.device_count)
  if not 1 <= count <= max_devices { fail BadDevices.wrong_count }
  if not label.has_roster() {
    return Roster {
      origin: label.origin,
      devices: DeviceSet.first(count),
      joined_in: List.filled(count, 0),
    }
  }

  decode(label, journal.peek(slot)) else fail Damage.bad_bytes(slot.device, slot.offset)
}

// This is atomic. The first one takes effect with the label's version, since a roster is ignored
// until then, and each later one when it reaches the journal.
pub fn Roster.save(self) {
  claim before Devices.write(device, _, _) { device == 0 }

  journal.fill(Disks.new(), DeviceSet.of([0]), slot, @encode())
  labels.require_roster()
}

// Checks that each of the volume's devices has its own disk. Returns those, and a layout for each
// number that has been used. It reads no other position.
pub fn Roster.identify_disks(self) -> (Disks, List<Layout>) {
  var disks = Disks.new(), layouts = List.filled(@next_number(), layout.removed)
  for device in @devices.list() {
    layouts[device] = disks.identify(device, @origin, @joined_in[device])
  }

  (disks, layouts)
}

// Refuses unless the device at the next number may join. Returns that number, and its layout.
pub fn Roster.check_newcomer(self) -> (Device, Layout) {
  device = Device.of(@next_number()) else fail Refusal.no_number_left
  size = Devices.sizes().get(device) else 0
  if size == 0 { fail Refusal.not_plugged_in }
  measured = Layout.fitting(size) else fail Refusal.unusable_size
  raw = labels.read_raw(device)
  if Label.decode(raw) is some(label) {
    if not label.origin.resembles(@origin) { fail Refusal.foreign_device }
    if @is_current(label) { fail Refusal.already_joined }
  }

  // Another volume may have our id, or a damaged label. Our own joins and removals leave no block.
  if labels.looks_like_label(raw) and holds_blocks(device, measured) { fail Refusal.foreign_device }

  (device, measured)
}

// Whether any block has a seal or a tag. One that has neither is blank.
fn holds_blocks(device: Device, measured: Layout) -> Bool {
  var buffer = [u8(0); block_size]
  end = measured.block_offset(0)
  for offset in measured.seal_offset(0)..end by block_size {
    edit bytes = buffer.first_items(end - offset)
    Devices.read(device, offset, edit bytes)
    if not records.is_blank(bytes) { return true }
  }

  false
}

// Whether one of this volume's labels is that of a device that's in it now.
fn Roster.is_current(self, label: Label) -> Bool {
  Device.of(label.number) is some(device)
    and @devices.has(device)
    and @joined_in[device] == label.joined_in
}

fn Roster.encode(self) -> [u8; slot_size] {
  var bytes = [u8(0); slot_size]
  bytes.store_le64(devices_at, @devices.bits)
  bytes.store_le64(reserved_at, @reserved.bits)
  bytes.store_le64(retiring_at, @retiring.bits)
  bytes[count_at] = u8(@joined_in.size)
  for device, mount in @joined_in { bytes.store_le32(joined_in_at + 4 * device, mount) }
  records.stamp(edit bytes)
  bytes
}

fn decode(label: Label, bytes: [u8; slot_size]) -> Roster? {
  devices = DeviceSet { bits: bytes.load_le64(devices_at) }
  count = Int(bytes[count_at])
  if not records.is_intact(bytes) or count > max_devices { return none }
  if not devices.has(0) or not DeviceSet.first(count).has_all(devices) { return none }

  Roster {
    origin: label.origin,
    devices,
    reserved: DeviceSet { bits: bytes.load_le64(reserved_at) },
    retiring: DeviceSet { bits: bytes.load_le64(retiring_at) },
    joined_in: List.filled_by(count, device => bytes.load_le32(joined_in_at + 4 * device)),
  }
}
