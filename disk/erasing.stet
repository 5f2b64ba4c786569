// Wiping whole devices, for a format, a join or a removal.

import ../devices { Device, Devices }
import ./labels { Label, Origin }
import ./layout { Layout, counts_end, counts_offset, label_size, old_label_offset }

// Wipes every device, apart from the count of mounts and a copy of its label, and returns the next
// generation. The labels go first, so that a volume that's partly wiped can't be mounted.
pub fn erase(layouts: [Layout]) -> u16 {
  old_labels = List.filled_by(layouts.size, device => set_label_aside(device))
  for device in 0..layouts.size { labels.wipe(device) }
  for device, size in Devices.sizes() {
    if device != 0 {
      Devices.wipe(device, counts_offset, counts_end - counts_offset)
    }

    start = old_label_offset + if old_labels[device] is none { 0 } else { label_size }
    Devices.wipe(device, start, size - start)
    Devices.flush(device)
  }

  (old_labels.filter_map(label => label?.origin.generation).max() else 0) +% 1
}

// Returns the last label that a device had, even if an interrupted format has wiped it.
fn set_label_aside(device: Device) -> Label? {
  // Such a format may have left its label unflushed, and then a power cut could tear both.
  Devices.flush(device)
  label = labels.read(device) else return labels.read(device, old_label_offset)
  labels.write(device, label, old_label_offset)
  label
}

// Labels the devices that have been erased, and then wipes the copies of their old labels.
pub fn write_labels(origin: Origin, layouts: [Layout]) {
  for device, layout in layouts {
    labels.write(device, Label.new(origin, device, layout))
    Devices.wipe(device, old_label_offset, label_size)
    Devices.flush(device)
  }
}

// Wipes whatever a device holds, and then labels it.
pub fn prepare(device: Device, label: Label) {
  claim before Devices.write(written, _, _) { written == device }

  Devices.wipe(device, 0, Devices.sizes()[device])
  Devices.flush(device)
  labels.write(device, label)
}

pub fn wipe_all_but_label(device: Device) {
  Devices.wipe(device, label_size, Devices.sizes()[device] - label_size)
  Devices.flush(device)
}
