// Where things lie on a device. Every device has the same four regions, and describes only what it
// holds itself, so a change to a folder never has to be recorded on a device that it forbids.
//
//   header   the label, the journal and the transit slot, and on device 0, the count of mounts,
//            the root's rule and the roster
//   seals    one byte for each block
//   tags     32 bytes for each block
//   blocks   files' contents and folders' directories

import ../devices { Device, DeviceSet, Devices, max_devices }
import ./records

pub const block_size = 4096
pub const tag_size = 32
pub const volume_id_offset = 8
pub const counts_offset = label_size
pub const count_size = 8 + records.checksum_size
pub const counts_end = counts_offset + 2 * count_size
pub const root_offset = 512
pub const journal_offset = 1024
pub const transit_offset = 1536
pub const roster_offset = 2048

const header_size = 4096
const label_size = 32

// A format keeps a device's old label here until it has written the new one.
const old_label_offset = counts_end

// The last byte of the magic is the format's version, and device 0's stands for the whole volume.
// The checksum always takes it to be 1, so that an upgrade changes one byte, and can't be torn.
const magic = "homefs 1"
const version_offset = 7
const first_version: u8 = '1'
const second_version: u8 = '2'

// This says that device 0 has a roster. A '3' would be one flipped bit from an earlier version,
// and then a mount would take every device to be shared.
const roster_version: u8 = '4'

pub type BlockCount = Int where 1 <= it < 1 << 32

pub data Layout { block_count: Int where 0 <= it < 1 << 32 }

// A device that has been removed keeps its place in a list of layouts, with no blocks.
pub const removed = Layout { block_count: 0 }

// The format that made a volume. Every label of that volume has the same.
pub data Origin {
  volume_id: u64,
  device_count: u8,

  // Each format gives its volume a later generation than any of its disks had, so that it differs
  // from the volumes that they belonged to even under the same id. Earlier packages left this 0.
  generation: u16,
}

// Whether the two are the same but for their generations, as two formats of one rack may be.
pub fn Origin.resembles(self, other: Origin) -> Bool {
  @volume_id == other.volume_id and @device_count == other.device_count
}

pub data Label {
  origin: Origin,
  number: u8,
  block_count: u32,

  // The mount in which the device joined, or 0 if it was formatted. An interrupted join may leave a
  // label on a device, and this tells it from that of another which then joins with its number.
  joined_in: u32 = 0,

  version: u8 = second_version,
}

pub fn Label.new(origin: Origin, device: Device, layout: Layout, joined_in: u32 = 0) -> Label {
  Label { origin, number: u8(device), block_count: u32(layout.block_count), joined_in }
}

pub type RawLabel = [u8; label_size]

pub type BadDevices = wrong_count | bad_size(Device) | not_formatted(Device) | out_of_place(Device)

BadDevices is Shown {
  fn text(self) -> Text {
    match self {
      :wrong_count => "a volume needs 1 to {max_devices} devices, and a mount needs all of its own"
      :bad_size(device) =>
        "device {device} is missing, too small or too large, or has changed its size"
      :not_formatted(device) => "device {device} has no label"
      :out_of_place(device) => "device {device} belongs in another position or another volume"
    }
  }
}

// The size of a device that has room for this many blocks.
pub fn device_size(blocks: BlockCount) -> Size {
  header_size + blocks * (1 + tag_size + block_size)
}

pub fn Layout.seal_offset(self, block: u32) -> Size { header_size + Int(block) }

pub fn Layout.tag_offset(self, block: u32) -> Size {
  header_size + @block_count + Int(block) * tag_size
}

pub fn Layout.block_offset(self, block: u32) -> Size {
  header_size + @block_count * (1 + tag_size) + Int(block) * block_size
}

pub fn Layout.size(self) -> Size {
  if self == removed { 0 } else { device_size(@block_count) }
}

// The devices that haven't been removed.
pub fn devices_in(layouts: [Layout]) -> List<Device> {
  DeviceSet.first(layouts.size).list().filter(device => layouts[device] != removed)
}

// The layout of a device of this size, or none if it's too small or too large.
pub fn Layout.fitting(size: Size) -> Layout? {
  Layout { block_count: try BlockCount.of((size - header_size) / (1 + tag_size + block_size)) }
}

// Works out the layout of the device in every position, for a format.
pub fn measure() -> List<Layout> {
  sizes = Devices.sizes()
  if not 1 <= sizes.size <= max_devices { fail BadDevices.wrong_count }

  var layouts = List<Layout>()
  for device, size in sizes {
    layouts.push(Layout.fitting(size) else fail BadDevices.bad_size(device))
  }

  layouts
}

// Wipes every device, apart from the count of mounts and a copy of its label, and returns the next
// generation. The labels go first, so that a volume that's partly wiped can't be mounted.
pub fn erase(layouts: [Layout]) -> u16 {
  old_labels = List.filled_by(layouts.size, device => set_label_aside(device))
  for device in 0..layouts.size { wipe_label(device) }
  for device, size in Devices.sizes() {
    if device != 0 {
      Devices.wipe(device, counts_offset, counts_end - counts_offset)
    }

    start = old_label_offset + if old_labels[device] is none { 0 } else { label_size }
    Devices.wipe(device, start, size - start)
    Devices.flush(device)
  }

  (old_labels.filter_map(label => label?.origin.generation).max() else 0) +% 1
}

// Returns the last label that a device had, even if an interrupted format has wiped it.
fn set_label_aside(device: Device) -> Label? {
  // Such a format may have left its label unflushed, and then a power cut could tear both.
  Devices.flush(device)
  label = read_label(device) else return read_label(device, old_label_offset)
  write_label(device, label, old_label_offset)
  label
}

// Labels the devices that have been erased, and then wipes the copies of their old labels.
pub fn write_labels(origin: Origin, layouts: [Layout]) {
  for device, layout in layouts {
    write_label(device, Label.new(origin, device, layout))
    Devices.wipe(device, old_label_offset, label_size)
    Devices.flush(device)
  }
}

// Wipes whatever a device holds, and then labels it.
pub fn prepare(device: Device, label: Label) {
  claim before Devices.write(written, _, _) { written == device }

  Devices.wipe(device, 0, Devices.sizes()[device])
  Devices.flush(device)
  write_label(device, label)
}

pub fn wipe_all_but_label(device: Device) {
  Devices.wipe(device, label_size, Devices.sizes()[device] - label_size)
  Devices.flush(device)
}

pub fn wipe_label(device: Device) {
  Devices.wipe(device, 0, label_size)
  Devices.flush(device)
}

fn write_label(device: Device, label: Label, offset: Size = 0) {
  Devices.write(device, offset, label.encode())
  Devices.flush(device)
}

// The bytes where a device's label would be, whatever they hold.
pub fn read_raw_label(device: Device, offset: Size = 0) -> RawLabel {
  var bytes = [u8(0); label_size]
  Devices.read(device, offset, edit bytes)
  bytes
}

// Returns a device's label, whatever its version, or none if it has no label.
pub fn read_label(device: Device, offset: Size = 0) -> Label? {
  Label.decode(read_raw_label(device, offset))
}

pub fn Label.encode(self) -> RawLabel {
  var bytes = [u8(0); label_size]
  bytes[..8].copy_from(magic)
  bytes.store_le64(volume_id_offset, @origin.volume_id)
  bytes.store_le32(16, @block_count)
  bytes[20] = @number
  bytes[21] = @origin.device_count
  bytes.store_le32(22, @joined_in)
  bytes.store_le16(26, @origin.generation)
  records.stamp(edit bytes)
  bytes[version_offset] = @version
  bytes
}

pub fn Label.decode(raw: RawLabel) -> Label? {
  var bytes = raw
  version = replace(edit bytes[version_offset], first_version)
  if not bytes.starts_with(magic) or not records.is_intact(bytes) { return none }

  Label {
    origin: Origin {
      volume_id: bytes.load_le64(volume_id_offset),
      device_count: bytes[21],
      generation: bytes.load_le16(26),
    },
    number: bytes[20],
    block_count: bytes.load_le32(16),
    joined_in: bytes.load_le32(22),
    version,
  }
}

// Whether these bytes begin as a label does, even if the rest is damaged.
pub fn looks_like_label(raw: RawLabel) -> Bool { raw.starts_with("homefs") }

// Whether any block has a seal or a tag. One that has neither is blank.
pub fn Layout.finds_blocks_on(self, device: Device) -> Bool {
  var buffer = [u8(0); block_size]
  end = @block_offset(0)
  for offset in @seal_offset(0)..end by block_size {
    edit bytes = buffer.first_items(end - offset)
    Devices.read(device, offset, edit bytes)
    if not records.is_blank(bytes) { return true }
  }

  false
}

// Returns the label and the layout of a device that a volume needs.
pub fn inspect(device: Device) -> (Label, Layout) {
  size = Devices.sizes().get(device) else fail BadDevices.wrong_count
  layout = Layout.fitting(size) else fail BadDevices.bad_size(device)
  label = read_label(device) else fail BadDevices.not_formatted(device)
  if not [first_version, second_version, roster_version].has(label.version) {
    fail BadDevices.not_formatted(device)
  }

  (label, layout)
}

// The first format had no transit slots, so it kept no record of who was being created or removed.
pub fn is_first_format() -> Bool {
  var found = [u8(0)]
  Devices.read(0, version_offset, edit found)
  found[0] == first_version
}

// This also keeps out a package that only knows the first format.
pub fn upgrade() {
  Devices.write(0, version_offset, [second_version])
  Devices.flush(0)
}

pub fn Label.has_roster(self) -> Bool { @version == roster_version }

// Makes the saved roster count, and keeps out the packages that would ignore it.
pub fn require_roster() {
  Devices.write(0, version_offset, [roster_version])
  Devices.flush(0)
}
