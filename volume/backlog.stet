// The blocks that lie on a device which their rule forbids. This is never saved: a mount works it
// out again from the rules and the tags, which is what lets a relocation resume.

import ../devices { DeviceSet }
import ../disk/allocator { Address, are_distinct }

// The block at `index` in a file or a directory.
pub data Stray { owner: u64, index: Size }

// The blocks are grouped by where they may go, so that those whose devices are full can be passed
// over all at once. No group is empty.
pub type Backlog { groups: Map<DeviceSet, Map<Address, Stray>> = Map() }

pub fn Backlog.new() -> Backlog {
  claim result.is_empty()

  Backlog {}
}

// The block at an address, if it's waiting to go to these devices.
pub spec fn Backlog.get(self, permitted: DeviceSet, address: Address) -> Stray? {
  if @groups.get(permitted) is some(group) { group.get(address) } else { none }
}

pub spec fn Backlog.is_empty(self) -> Bool {
  every permitted: DeviceSet, address: Address { @get(permitted, address) is none }
}

pub fn Backlog.size(self) -> Size {
  claim (result == 0) == @is_empty()

  prove every permitted, group in @groups {
    group.is_empty() or @get(permitted, group.key_at(0)) is not none
  }

  @groups.map((_, group) => group.size).sum()
}

// Adds those of an owner's blocks that aren't on its permitted devices.
pub fn Backlog.add(edit self, permitted: DeviceSet, owner: u64, blocks: [Address]) {
  claim (old self).gains(permitted, owner, blocks, self)

  for index, address in blocks {
    invariant (old self).gains(permitted, owner, blocks[..index], self)

    if not permitted.has(address.device) {
      @groups.get_or_insert_by(permitted, () => Map()).put(address, Stray { owner, index })
    }
  }
}

pub spec fn Backlog.gains(
  self,
  permitted: DeviceSet,
  owner: u64,
  blocks: [Address],
  after: Backlog,
) -> Bool {
  every group: DeviceSet, address: Address {
    if group == permitted and blocks.has(address) and not permitted.has(address.device) {
      after.get(group, address) is some(stray)
        and stray.owner == owner
        and blocks.get(stray.index) == address
    } else {
      after.get(group, address) == @get(group, address)
    }
  }
}

// Forgets any of these blocks that were added with this set of devices.
pub fn Backlog.remove(edit self, permitted: DeviceSet, blocks: [Address]) {
  claim (old self).loses(permitted, blocks, self)

  edit group = @groups.get(permitted) else return
  spec before = group
  for at, address in blocks {
    invariant every other: Address {
      group.get(other) == if blocks[..at].has(other) { none } else { before.get(other) }
    }

    group.swap_remove(address)
  }

  if group.is_empty() { @groups.swap_remove(permitted) }
}

pub spec fn Backlog.loses(self, permitted: DeviceSet, blocks: [Address], after: Backlog) -> Bool {
  every group: DeviceSet, address: Address {
    after.get(group, address)
      == if group == permitted and blocks.has(address) { none } else { @get(group, address) }
  }
}

// Chooses the group to move next. Those with the fewest devices go first, so that others don't take
// the only room that they could use.
pub fn Backlog.next_group(self, has_room: fn(DeviceSet) -> Bool) -> DeviceSet? {
  try @groups.keys().filter(has_room).min_by(permitted => permitted.count())
}

// Returns up to `limit` of a group's blocks. They come from its end, where removing them doesn't
// disturb the order of the rest.
pub fn Backlog.peek(self, permitted: DeviceSet, limit: Size) -> List<Stray> {
  spec addresses = @last_addresses(permitted, result.size)

  claim addresses.size == result.size and are_distinct(addresses)
  claim every at, stray in result { @get(permitted, addresses[at]) == stray }

  group = @groups[permitted]
  count = min(limit, group.size)
  List.filled_by(count, at => group.value_at(group.size - count + at))
}

pub spec fn Backlog.last_addresses(self, permitted: DeviceSet, count: Size) -> [Address] {
  entries = if @groups.get(permitted) is some(group) { group.entry_list() } else { [] }
  entries[max(entries.size - count, 0)..].map(entry => entry.key)
}
