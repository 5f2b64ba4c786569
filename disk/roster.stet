// Which devices are the volume's. Device 0's label says how many it was formatted with.

import ../devices { Device, DeviceSet, max_devices }
import ./layout { BadDevices, Layout, Origin }

pub data Roster { origin: Origin, devices: DeviceSet }

pub fn Roster.load() -> Roster {
  (label, _) = layout.inspect(0)
  if label.number != 0 { fail BadDevices.out_of_place(0) }
  count = Int(label.origin.device_count)
  if not 1 <= count <= max_devices { fail BadDevices.wrong_count }

  Roster { origin: label.origin, devices: DeviceSet.first(count) }
}

// Checks each of the volume's devices, and returns their layouts. It reads no other position.
pub fn Roster.layouts(self) -> List<Layout> { @devices.list().map(device => @check(device)) }

// Rules name devices by number, so two that had changed places would each get the other's material.
fn Roster.check(self, device: Device) -> Layout {
  (label, measured) = layout.inspect(device)
  if label.origin.volume_id != @origin.volume_id or label.number != device {
    fail BadDevices.out_of_place(device)
  }

  if label.origin.device_count != @origin.device_count { fail BadDevices.wrong_count }
  if label.block_count != measured.block_count { fail BadDevices.bad_size(device) }
  measured
}
