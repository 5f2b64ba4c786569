// Hands out free blocks, on permitted devices only. It knows nothing of folders or the tree.

import bitset { BitSet }
import ../devices { Device, DeviceSet }
import ./layout { Layout }

pub data Address { device: Device, block: u32 }

// The search starts at `next`, just past the block that was taken last, so that blocks which are
// taken together tend to lie together.
type FreeBlocks { blocks: BitSet, count: Size, next: Size = 0 }

pub type Allocator { devices: List<FreeBlocks> }

pub spec fn Allocator.is_free(self, address: Address) -> Bool {
  @devices.get(address.device) is some(free) and free.blocks.has(address.block)
}

pub spec fn Allocator.device_count(self) -> Int { @devices.size }

// Starts with every block free.
pub fn Allocator.new(layouts: [Layout]) -> Allocator {
  Allocator { devices: layouts.map(all_free) }
}

// Takes in a device at the next number, with every block free.
pub fn Allocator.add_device(edit self, layout: Layout) { @devices.push(all_free(layout)) }

// None of the device's blocks will be handed out or counted as free again.
pub fn Allocator.remove_device(edit self, device: Device) {
  @devices[device] = FreeBlocks { blocks: BitSet.new(), count: 0 }
}

fn all_free(layout: Layout) -> FreeBlocks {
  FreeBlocks { blocks: BitSet.new().complement(layout.block_count), count: layout.block_count }
}

// How many blocks are free on these devices.
pub fn Allocator.room(self, permitted: DeviceSet) -> Size {
  var room = 0
  for device, free in @devices {
    if permitted.has(device) { room += free.count }
  }

  room
}

// Takes blocks from the permitted device that has the most free, and from the next if it fills up.
pub fn Allocator.allocate(edit self, permitted: DeviceSet, count: Size) -> List<Address> {
  require count <= @room(permitted)
  claim result.size == count
  claim every address in result { permitted.has(address.device) }

  // No block is handed out twice.
  claim (old self).hands_out(result, self)

  var addresses = List<Address>()
  addresses.reserve(count)
  while addresses.size < count {
    invariant (old self).hands_out(addresses, self)

    device = @roomiest(permitted) else panic("there's room for every block")
    edit free = @devices[device]
    for _ in 0..min(count - addresses.size, free.count) {
      addresses.push(Address { device, block: free.take_next() })
    }
  }

  addresses
}

// Whether these blocks are all different, and are just those that stop being free.
pub spec fn Allocator.hands_out(self, addresses: [Address], after: Allocator) -> Bool {
  every address in addresses { @is_free(address) }
    and every address: Address {
      after.is_free(address) == (@is_free(address) and not addresses.has(address))
    }
    and are_distinct(addresses)
}

pub spec fn are_distinct(addresses: [Address]) -> Bool {
  every j in 0..addresses.size {
    every i in 0..j { addresses[i] != addresses[j] }
  }
}

pub fn Allocator.mark_used(edit self, address: Address) {
  claim (old self).is_free(address)
  claim every other: Address {
    @is_free(other) == ((old self).is_free(other) and other != address)
  }

  edit free = @devices[address.device]
  if not free.blocks.remove(address.block) { panic("a block has one owner") }
  free.count -= 1
}

pub fn Allocator.mark_free(edit self, address: Address) {
  claim every other: Address {
    @is_free(other) == ((old self).is_free(other) or other == address)
  }

  edit free = @devices[address.device]
  if not free.blocks.add(address.block) { panic("a block is only freed once") }
  free.count += 1
}

fn Allocator.roomiest(self, permitted: DeviceSet) -> Device? {
  claim if result is some(device) { permitted.has(device) }

  var best: Device? = none, most = 0
  for device, free in @devices {
    if permitted.has(device) and free.count > most { (best, most) = (device, free.count) }
  }

  best
}

fn FreeBlocks.take_next(edit self) -> u32 {
  claim (old @blocks).has(result)
  claim every other: u32 {
    @blocks.has(other) == ((old @blocks).has(other) and other != result)
  }

  block = @blocks.first_from(@next) else @blocks.first_from(0) else panic("a block is free")
  @blocks.remove(block)
  @count -= 1
  @next = block + 1
  u32(block)
}

// Blocks that are next to each other both in a list, from `position` on, and on a device.
pub data Run { position: Size, device: Device, first: u32, count: Size }

pub fn runs_of(addresses: [Address]) -> List<Run> {
  claim every run in result {
    run.position < addresses.size and run.device == addresses[run.position].device
  }

  claim every address in addresses {
    any run in result {
      run.device == address.device and run.first <= address.block < run.first + run.count
    }
  }

  var runs = List<Run>(), position = 0
  while position < addresses.size {
    start = addresses[position]
    var count = 1
    while addresses.get(position + count) is some(next)
        and next.device == start.device
        and next.block == Int(start.block) + count {
      count += 1
    }

    runs.push(Run { position, device: start.device, first: start.block, count })
    position += count
  }

  runs
}
