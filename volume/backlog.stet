// The blocks that lie on a device which their rule forbids. This is never saved: a mount works it
// out again from the rules and the tags, which is what lets a relocation resume.

import ../devices { DeviceSet }
import ../disk/allocator { Address }

// The block at `index` in a file or a directory.
pub data Stray { owner: u64, index: Size }

// The blocks are grouped by where they may go, so that those whose devices are full can be passed
// over all at once. No group is empty.
pub type Backlog { groups: Map<DeviceSet, Map<Address, Stray>> = Map() }

pub fn Backlog.new() -> Backlog { Backlog {} }

pub fn Backlog.size(self) -> Size { @groups.map((_, group) => group.size).sum() }

// Adds those of an owner's blocks that aren't on its permitted devices.
pub fn Backlog.add(edit self, permitted: DeviceSet, owner: u64, blocks: [Address]) {
  for index, address in blocks {
    if not permitted.has(address.device) {
      @groups.get_or_insert_by(permitted, () => Map()).put(address, Stray { owner, index })
    }
  }
}

// Forgets any of these blocks that were added with this set of devices.
pub fn Backlog.remove(edit self, permitted: DeviceSet, blocks: [Address]) {
  edit group = @groups.get(permitted) else return
  for address in blocks { group.swap_remove(address) }
  if group.is_empty() { @groups.swap_remove(permitted) }
}

// Chooses the group to move next. Those with the fewest devices go first, so that others don't take
// the only room that they could use.
pub fn Backlog.next_group(self, has_room: fn(DeviceSet) -> Bool) -> DeviceSet? {
  try @groups.keys().filter(has_room).min_by(permitted => permitted.count())
}

// Returns up to `limit` of a group's blocks. They come from its end, where removing them doesn't
// disturb the order of the rest.
pub fn Backlog.peek(self, permitted: DeviceSet, limit: Size) -> List<Stray> {
  group = @groups[permitted]
  count = min(limit, group.size)
  List.filled_by(count, at => group.value_at(group.size - count + at))
}
