// Making a volume.

part of homefs

// Wipes all the devices, and makes an empty volume on them. Give each volume its own `id`, so that
// a device from another one is refused.
pub fn Volume.format(id: u64) -> Volume fails DeviceFailure | Damage | BadDevices uses Devices {
  layouts = layout.measure()
  _ = Lease.acquire()  // This stops the older volumes before anything of theirs is wiped.
  generation = erasing.erase(layouts)
  origin = Origin { volume_id: id, device_count: u8(layouts.size), generation }
  root_entry = Entry { id: root, name: "", body: :folder(none) }
  journal.fill(Disks.new(), DeviceSet.first(layouts.size), root_slot, root_entry.encode())
  erasing.write_labels(origin, layouts)
  Volume.mount()
}
