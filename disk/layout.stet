// Where things lie on a device. Every device has the same four regions, and describes only what it
// holds itself, so a change to a folder never has to be recorded on a device that it forbids.
//
//   header   the label, the journal and the transit slot, and on device 0, the count of mounts,
//            the root's rule and the roster
//   seals    one byte for each block
//   tags     32 bytes for each block
//   blocks   files' contents and folders' directories
//
// formats.stet says which of these the earlier formats had.

import ../devices { Device, DeviceSet, Devices, max_devices }
import ../errors { BadDevices }
import ./records

pub const block_size = 4096
pub const tag_size = 32

// The header begins with the label, and the rest of it follows in this order.
const header_size = 4096
pub const label_size = 32
pub const counts_offset = label_size
pub const count_size = 8 + records.checksum_size
pub const counts_end = counts_offset + 2 * count_size
pub const old_label_offset = counts_end  // A format keeps it here until it has written the new one.
pub const root_offset = 512
pub const journal_offset = 1024
pub const transit_offset = 1536
pub const roster_offset = 2048

pub type BlockCount = Int where 1 <= it < 1 << 32

pub data Layout { block_count: Int where 0 <= it < 1 << 32 }

// A device that has been removed keeps its place in a list of layouts, with no blocks.
pub const removed = Layout { block_count: 0 }

// The size of a device that has room for this many blocks.
pub fn device_size(blocks: BlockCount) -> Size {
  header_size + blocks * (1 + tag_size + block_size)
}

pub fn Layout.seal_offset(self, block: u32) -> Size { header_size + Int(block) }

pub fn Layout.tag_offset(self, block: u32) -> Size {
  header_size + @block_count + Int(block) * tag_size
}

pub fn Layout.block_offset(self, block: u32) -> Size {
  header_size + @block_count * (1 + tag_size) + Int(block) * block_size
}

pub fn Layout.size(self) -> Size {
  if self == removed { 0 } else { device_size(@block_count) }
}

// The devices that haven't been removed.
pub fn devices_in(layouts: [Layout]) -> List<Device> {
  DeviceSet.first(layouts.size).list().filter(device => layouts[device] != removed)
}

// The layout of a device of this size, or none if it's too small or too large.
pub fn Layout.fitting(size: Size) -> Layout? {
  Layout { block_count: try BlockCount.of((size - header_size) / (1 + tag_size + block_size)) }
}

// Works out the layout of the device in every position, for a format.
pub fn measure() -> List<Layout> {
  sizes = Devices.sizes()
  if not 1 <= sizes.size <= max_devices { fail BadDevices.wrong_count }

  var layouts = List<Layout>()
  for device, size in sizes {
    layouts.push(Layout.fitting(size) else fail BadDevices.bad_size(device))
  }

  layouts
}
