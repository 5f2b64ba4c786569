import ../devices { Devices }

// Takes whatever is in each position for that device's own disk, even if it has no label.
pub fn as_found() -> Disks {
  Disks { labels: List.filled_by(Devices.sizes().size, device => labels.read_raw(device)) }
}
