// The devices that a volume lies on, and the sets of them that rules name.

pub module

// A rule is saved as one bit for each device, in a 64-bit word.
pub const max_devices = 64

pub type Device = Int where 0 <= it < max_devices

// Who may use one of a volume's devices.
pub type Standing =
  | shared    // Any folder whose rules all name it, even one that has no rule.
  | reserved  // Only a folder that has a rule, its own or above it, and whose rules all name it.
  | retiring  // No folder.

pub data DeviceFailure { device: Device }

DeviceFailure is Shown {
  fn text(self) -> Text { "device {@device} failed" }
}

// Each device is a row of bytes. If the power fails, each byte that has changed since its device's
// last flush may be left with any of the values that it has had since then.
pub port Devices {
  // The size of each device, in bytes. A device's number is its position in this list, and an empty
  // position has size 0.
  sizes() readonly -> List<Size>

  // This fails if the device ends before the range does.
  read(device: Device, offset: Size, edit into: [u8]) fails DeviceFailure
  write(device: Device, offset: Size, bytes: [u8]) fails DeviceFailure

  // Sets a range to zeros, and leaves no copy of what was there.
  wipe(device: Device, offset: Size, size: Size) fails DeviceFailure

  // Makes all of the device's earlier writes and wipes durable.
  flush(device: Device) fails DeviceFailure
}

pub data DeviceSet { bits: u64 = 0 }

DeviceSet is Shown {
  fn text(self) -> Text { "{@list()}" }
}

pub fn DeviceSet.of(devices: [Device]) -> DeviceSet {
  claim every device: Device { result.has(device) == devices.has(device) }

  var set = DeviceSet {}
  for device in devices { set.add(device) }
  set
}

// The devices whose numbers are below `count`.
pub fn DeviceSet.first(count: Size) -> DeviceSet {
  require count <= max_devices
  claim every device: Device { result.has(device) == (device < count) }

  var set = DeviceSet {}
  for device in 0..count { set.add(device) }
  set
}

pub fn DeviceSet.add(edit self, device: Device) {
  claim every other: Device { @has(other) == (other == device or (old self).has(other)) }

  @bits |= u64(1) << device
}

pub fn DeviceSet.remove(edit self, device: Device) {
  claim every other: Device { @has(other) == (other != device and (old self).has(other)) }

  @bits &= ~(u64(1) << device)
}

pub fn DeviceSet.has(self, device: Device) -> Bool { ((@bits >> device) & 1) == 1 }

pub fn DeviceSet.has_all(self, other: DeviceSet) -> Bool { (other.bits & ~@bits) == 0 }

pub fn DeviceSet.is_empty(self) -> Bool { @bits == 0 }

pub fn DeviceSet.count(self) -> Int { @bits.count_ones() }

pub fn DeviceSet.intersection(self, other: DeviceSet) -> DeviceSet {
  claim every device: Device { result.has(device) == (@has(device) and other.has(device)) }

  DeviceSet { bits: @bits & other.bits }
}

pub fn DeviceSet.difference(self, other: DeviceSet) -> DeviceSet {
  claim every device: Device {
    result.has(device) == (@has(device) and not other.has(device))
  }

  DeviceSet { bits: @bits & ~other.bits }
}

// Returns the devices in rising order.
pub fn DeviceSet.list(self) -> List<Device> {
  claim every device in result { @has(device) }

  var devices = List<Device>()
  for device in 0..@bits.bit_width() {
    if @has(device) { devices.push(device) }
  }

  devices
}
