// Lemmas about a volume's blocks.

part of homefs

// Whether `after` has neither a tag nor an entry in its backlog for these blocks.
spec fn Volume.releases(self, permitted: DeviceSet, blocks: [Address], after: Volume) -> Bool {
  @backlog.loses(permitted, blocks, after.backlog) and every address: Address {
    after.store.tags.get(address)
      == if blocks.has(address) { none } else { @store.tags.get(address) }
  }
}

// Whether blocks join the tree only on permitted devices, and those that leave it were `released`
// by owners with these devices.
spec fn trades(before: Tree, permitted: DeviceSet, released: [Address], after: Tree) -> Bool {
  every id, node in after.nodes {
    every index, address in node.blocks {
      not released.has(address)
        and if before.block(id, index) == address {
          before.nodes[id].permitted == node.permitted
        } else {
          node.permitted.has(address.device)
        }
    }
  }
    and every id, node in before.nodes {
      every index, address in node.blocks {
        after.block(id, index) == address or (released.has(address) and node.permitted == permitted)
      }
    }
}

proof fn trade_keeps_backlog(
  before: Volume,
  permitted: DeviceSet,
  released: [Address],
  after: Volume,
) {
  require before.has_exact_backlog(), before.backlog.loses(permitted, released, after.backlog)
  require trades(before.tree, permitted, released, after.tree)
  claim after.has_exact_backlog()
}

// Whether two trees have the same blocks, and permit them the same devices.
spec fn have_same_blocks(before: Tree, after: Tree) -> Bool {
  every id: u64 { before.nodes.has(id) == after.nodes.has(id) } and every id, node in before.nodes {
    after.nodes.get(id) is some(same)
      and node.blocks == same.blocks
      and node.permitted == same.permitted
      and node.file_size() == same.file_size()
  }
}

proof fn move_keeps_blocks(before: Tree, id: u64, folder: u64, name: Text, after: Tree) {
  require before.moves(id, folder, name, after)
  claim have_same_blocks(before, after)
}

proof fn same_blocks_are_accounted_for(before: Volume, after: Volume) {
  require before.is_accounted_for(), have_same_blocks(before.tree, after.tree)
  require identical(after.backlog, before.backlog)
  require every address, tag in before.store.tags { after.store.tags.get(address) == tag }
  claim after.is_accounted_for()
}

// A node's blocks leave the backlog, and then those that its new devices forbid join it again.
proof fn new_devices_are_accounted_for(
  before: Volume,
  id: u64,
  access: Access,
  emptied: Backlog,
  after: Volume,
) {
  require before.is_accounted_for(), before.has_no_spares(), identical(after.store, before.store)
  require before.tree.nodes.get(id) is some(was)
    and before.backlog.loses(was.permitted, was.blocks, emptied)
    and emptied.gains(access.permitted, id, was.blocks, after.backlog)
    and identical(
      after.tree.nodes.get(id),
      some(Node { ..was, permitted: access.permitted, nameable: access.nameable }),
    )
  require every other: u64 {
    other == id or identical(after.tree.nodes.get(other), before.tree.nodes.get(other))
  }

  claim after.is_accounted_for() and after.has_no_spares()
}

spec fn is_chosen(chosen: [Found?], found: Found) -> Bool {
  found.tag.index < chosen.size and chosen[found.tag.index] == found
}

proof fn removal_is_accounted_for(before: Volume, id: u64, after: Volume) {
  require before.is_accounted_for(), before.has_no_spares(), before.tree.loses(id, after.tree)
  require before.tree.nodes.get(id) is some(gone)
    and before.releases(gone.permitted, gone.blocks, after)
  claim after.is_accounted_for() and after.has_no_spares()

  gone = before.tree.nodes[id]
  trade_keeps_backlog(before, gone.permitted, gone.blocks, after)
}

// No folder is permitted a retiring device, so any block on it would be in the backlog.
proof fn retired_device_is_empty(volume: Volume, device: Device) {
  require not volume.is_changing, volume.roster.standing(device) == :retiring
  require every permitted: DeviceSet, address: Address {
    address.device != device or volume.backlog.get(permitted, address) is none
  }

  claim volume.has_nothing_on(device)

  prove every id, _ in volume.tree.nodes { not volume.permits(id, device) } by {
    record_matches_rules(volume, id, device)
  }

  prove every address, _ in volume.store.tags { not volume.is_spare(address) }
}

proof fn removal_keeps_access(roster: Roster, device: Device) {
  require roster.standing(device) == :retiring
  claim access_under(roster.without(device)) == access_under(roster)
}
