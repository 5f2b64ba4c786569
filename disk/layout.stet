// Where things lie on a device. Every device has the same four regions, and describes only what it
// holds itself, so a change to a folder never has to be recorded on a device that it forbids.
//
//   header   the label, the journal and the transit slot, and on device 0, the count of mounts and
//            the root's rule
//   seals    one byte for each block
//   tags     32 bytes for each block
//   blocks   files' contents and folders' directories

import ../devices { Device, Devices, max_devices }
import ./records

pub const block_size = 4096
pub const tag_size = 32
pub const volume_id_offset = 8
pub const counts_offset = label_size
pub const count_size = 8 + records.checksum_size
pub const counts_end = counts_offset + 2 * count_size
pub const root_offset = 512
pub const journal_offset = 1024
pub const transit_offset = 1536

const header_size = 4096
const label_size = 32

// The last byte of the magic is the format's version, and device 0's stands for the whole volume.
// The checksum always takes it to be 1, so that an upgrade changes one byte, and can't be torn.
const magic = "homefs 1"
const version_offset = 7
const version: u8 = '2'

pub type BlockCount = Int where 1 <= it < 1 << 32

pub data Layout { block_count: BlockCount }

pub type BadDevices = wrong_count | bad_size(Device) | not_formatted(Device) | out_of_place(Device)

BadDevices is Shown {
  fn text(self) -> Text {
    match self {
      :wrong_count => "a volume needs 1 to {max_devices} devices, and all that it was made with"
      :bad_size(device) => "device {device} is too small or too large, or has changed its size"
      :not_formatted(device) => "device {device} has no label"
      :out_of_place(device) => "device {device} belongs in another position or another volume"
    }
  }
}

// The size of a device that has room for this many blocks.
pub fn device_size(blocks: BlockCount) -> Size {
  header_size + blocks * (1 + tag_size + block_size)
}

pub fn Layout.seal_offset(self, block: u32) -> Size { header_size + Int(block) }

pub fn Layout.tag_offset(self, block: u32) -> Size {
  header_size + @block_count + Int(block) * tag_size
}

pub fn Layout.block_offset(self, block: u32) -> Size {
  header_size + @block_count * (1 + tag_size) + Int(block) * block_size
}

pub fn Layout.size(self) -> Size { device_size(@block_count) }

// Works out each device's layout from its size.
pub fn measure() -> List<Layout> {
  sizes = Devices.sizes()
  if not 1 <= sizes.size <= max_devices { fail BadDevices.wrong_count }

  var layouts = List<Layout>()
  for device, size in sizes {
    block_count = BlockCount.of((size - header_size) / (1 + tag_size + block_size))
      else fail BadDevices.bad_size(device)
    layouts.push(Layout { block_count })
  }

  layouts
}

// Wipes every device, apart from the count of mounts. The labels go first, so that a volume that's
// partly wiped can't be mounted.
pub fn erase(layouts: [Layout]) {
  for device in 0..layouts.size {
    Devices.wipe(device, 0, label_size)
    Devices.flush(device)
  }

  for device, size in Devices.sizes() {
    start = if device == 0 { counts_end } else { 0 }
    Devices.wipe(device, start, size - start)
    Devices.flush(device)
  }
}

pub fn write_labels(volume_id: u64, layouts: [Layout]) {
  for device, layout in layouts {
    var label = [u8(0); label_size]
    label[..8].copy_from(magic)
    label.store_le64(volume_id_offset, volume_id)
    label.store_le32(16, u32(layout.block_count))
    label[20] = u8(device)
    label[21] = u8(layouts.size)
    records.stamp(edit label)
    label[version_offset] = version
    Devices.write(device, 0, label)
    Devices.flush(device)
  }
}

// Rules name devices by number, so two that had changed places would each get the other's material.
pub fn check_labels(layouts: [Layout]) {
  var first_id: u64 = 0
  for device, layout in layouts {
    var label = [u8(0); label_size]
    Devices.read(device, 0, edit label)
    if label[version_offset] == version { label[version_offset] = magic[version_offset] }
    if not label.starts_with(magic) or not records.is_intact(label) {
      fail BadDevices.not_formatted(device)
    }

    if device == 0 { first_id = label.load_le64(volume_id_offset) }
    if label.load_le64(volume_id_offset) != first_id or label[20] != device {
      fail BadDevices.out_of_place(device)
    }

    if label[21] != layouts.size { fail BadDevices.wrong_count }
    if label.load_le32(16) != layout.block_count { fail BadDevices.bad_size(device) }
  }
}

// The first format had no transit slots, so it kept no record of who was being created or removed.
pub fn is_first_format() -> Bool {
  var found = [u8(0)]
  Devices.read(0, version_offset, edit found)
  found[0] != version
}

// This also keeps out a package that only knows the first format.
pub fn upgrade() {
  Devices.write(0, version_offset, [version])
  Devices.flush(0)
}
