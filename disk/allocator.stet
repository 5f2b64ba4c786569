// Hands out free blocks, on permitted devices only. It knows nothing of folders or the tree.

import bitset { BitSet }
import ../devices { Device, DeviceSet }
import ./layout { Layout }

pub data Address { device: Device, block: u32 }

// The search starts at `next`, just past the block that was taken last, so that blocks which are
// taken together tend to lie together.
type FreeBlocks { blocks: BitSet, count: Size, next: Size = 0 }

pub type Allocator { devices: List<FreeBlocks> }

// Starts with every block free.
pub fn Allocator.new(layouts: [Layout]) -> Allocator {
  Allocator {
    devices: layouts.map(layout => FreeBlocks {
      blocks: BitSet.new().complement(layout.block_count),
      count: layout.block_count,
    }),
  }
}

// How many blocks are free on these devices.
pub fn Allocator.room(self, permitted: DeviceSet) -> Size {
  var room = 0
  for device, free in @devices {
    if permitted.has(device) { room += free.count }
  }

  room
}

// Takes blocks from the permitted device that has the most free, and from the next if it fills up.
pub fn Allocator.allocate(edit self, permitted: DeviceSet, count: Size) -> List<Address> {
  require count <= @room(permitted)
  claim result.size == count
  claim every address in result { permitted.has(address.device) }

  var addresses = List<Address>()
  addresses.reserve(count)
  while addresses.size < count {
    device = @roomiest(permitted) else panic("there's room for every block")
    edit free = @devices[device]
    for _ in 0..min(count - addresses.size, free.count) {
      addresses.push(Address { device, block: free.take_next() })
    }
  }

  addresses
}

pub fn Allocator.mark_used(edit self, address: Address) {
  edit free = @devices[address.device]
  if not free.blocks.remove(address.block) { panic("a block has one owner") }
  free.count -= 1
}

pub fn Allocator.mark_free(edit self, address: Address) {
  edit free = @devices[address.device]
  if not free.blocks.add(address.block) { panic("a block is only freed once") }
  free.count += 1
}

fn Allocator.roomiest(self, permitted: DeviceSet) -> Device? {
  claim if result is some(device) { permitted.has(device) }

  var best: Device? = none, most = 0
  for device, free in @devices {
    if permitted.has(device) and free.count > most { (best, most) = (device, free.count) }
  }

  best
}

fn FreeBlocks.take_next(edit self) -> u32 {
  block = @blocks.first_from(@next) else @blocks.first_from(0) else panic("a block is free")
  @blocks.remove(block)
  @count -= 1
  @next = block + 1
  u32(block)
}

// Blocks that are next to each other both in a list, from `position` on, and on a device.
pub data Run { position: Size, device: Device, first: u32, count: Size }

pub fn runs_of(addresses: [Address]) -> List<Run> {
  claim every run in result {
    run.position < addresses.size and run.device == addresses[run.position].device
  }

  claim every address in addresses {
    any run in result {
      run.device == address.device and run.first <= address.block < run.first + run.count
    }
  }

  var runs = List<Run>(), position = 0
  while position < addresses.size {
    start = addresses[position]
    var count = 1
    while addresses.get(position + count) is some(next)
        and next.device == start.device
        and next.block == Int(start.block) + count {
      count += 1
    }

    runs.push(Run { position, device: start.device, first: start.block, count })
    position += count
  }

  runs
}
