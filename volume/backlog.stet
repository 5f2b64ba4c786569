// The blocks that lie on a device which their rule forbids. This is never saved: a mount works it
// out again from the rules and the tags, which is what lets a relocation resume.

import ../devices { Device, DeviceSet, max_devices }
import ../disk/allocator { Address, are_distinct }
import ./packing { Need, Share }

// The block at `index` in a file or a directory.
pub data Stray { owner: u64, index: Size }

pub type Backlog {
  // The blocks are grouped by where they may go, so that room is found for a group at a time. No
  // group is empty.
  groups: Map<DeviceSet, Map<Address, Stray>> = Map(),

  leaving: [Size; max_devices] = [0; max_devices],  // How many of them lie on each device.
}

pub fn Backlog.new() -> Backlog {
  claim result.is_empty()

  Backlog {}
}

// The block at an address, if it's waiting to go to these devices.
pub spec fn Backlog.get(self, permitted: DeviceSet, address: Address) -> Stray? {
  if @groups.get(permitted) is some(group) { group.get(address) } else { none }
}

pub spec fn Backlog.is_empty(self) -> Bool {
  every permitted: DeviceSet, address: Address { @get(permitted, address) is none }
}

pub fn Backlog.size(self) -> Size {
  claim (result == 0) == @is_empty()

  prove every permitted, group in @groups {
    group.is_empty() or @get(permitted, group.key_at(0)) is not none
  }

  @groups.map((_, group) => group.size).sum()
}

pub fn Backlog.has_any_on(self, device: Device) -> Bool {
  claim result or every permitted: DeviceSet, address: Address {
    address.device != device or @get(permitted, address) is none
  }

  @groups.any((_, group) => group.any((address, _) => address.device == device))
}

// Adds those of an owner's blocks that aren't on its permitted devices.
pub fn Backlog.add(edit self, permitted: DeviceSet, owner: u64, blocks: [Address]) {
  claim (old self).gains(permitted, owner, blocks, self)

  for index, address in blocks {
    invariant (old self).gains(permitted, owner, blocks[..index], self)

    if not permitted.has(address.device) {
      @groups.get_or_insert_by(permitted, () => Map()).put(address, Stray { owner, index })
      @leaving[address.device] += 1
    }
  }
}

pub spec fn Backlog.gains(
  self,
  permitted: DeviceSet,
  owner: u64,
  blocks: [Address],
  after: Backlog,
) -> Bool {
  every group: DeviceSet, address: Address {
    if group == permitted and blocks.has(address) and not permitted.has(address.device) {
      after.get(group, address) is some(stray)
        and stray.owner == owner
        and blocks.get(stray.index) == address
    } else {
      after.get(group, address) == @get(group, address)
    }
  }
}

// Forgets any of these blocks that were added with this set of devices.
pub fn Backlog.remove(edit self, permitted: DeviceSet, blocks: [Address]) {
  claim (old self).loses(permitted, blocks, self)

  edit group = @groups.get(permitted) else return
  spec before = group
  for at, address in blocks {
    invariant every other: Address {
      group.get(other) == if blocks[..at].has(other) { none } else { before.get(other) }
    }

    if group.swap_remove(address) is not none { @leaving[address.device] -= 1 }
  }

  if group.is_empty() { @groups.swap_remove(permitted) }
}

pub spec fn Backlog.loses(self, permitted: DeviceSet, blocks: [Address], after: Backlog) -> Bool {
  every group: DeviceSet, address: Address {
    after.get(group, address)
      == if group == permitted and blocks.has(address) { none } else { @get(group, address) }
  }
}

// The devices that any of the blocks may go to.
pub fn Backlog.destinations(self) -> DeviceSet {
  var all = DeviceSet {}
  for permitted, _ in @groups { all.bits |= permitted.bits }
  all
}

// Works out where the blocks should go, given how many blocks are free on each device.
pub fn Backlog.shares(self, free: [Size]) -> List<Share> {
  packing.pack(
    @groups.map((permitted, group) => Need { permitted, blocks: group.size }),
    free,
    @leaving,
  )
}

// Returns up to `limit` of a group's blocks. They come from its end, where removing them doesn't
// disturb the order of the rest.
pub fn Backlog.peek(self, permitted: DeviceSet, limit: Size) -> List<Stray> {
  spec addresses = @last_addresses(permitted, result.size)

  claim addresses.size == result.size and are_distinct(addresses)
  claim every at, stray in result { @get(permitted, addresses[at]) == stray }

  group = @groups[permitted]
  count = min(limit, group.size)
  List.filled_by(count, at => group.value_at(group.size - count + at))
}

pub spec fn Backlog.last_addresses(self, permitted: DeviceSet, count: Size) -> [Address] {
  entries = if @groups.get(permitted) is some(group) { group.entry_list() } else { [] }
  entries[max(entries.size - count, 0)..].map(entry => entry.key)
}
