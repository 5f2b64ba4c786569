// What it means for a volume to account for every block. This is only for claims to use.

part of homefs

// Whether each block in the tree is stored under its own tag, so that no two share an address, and
// the backlog has exactly those that are misplaced.
spec fn Volume.is_accounted_for(self) -> Bool {
  @is_tagged() and @has_whole_files() and @has_exact_backlog()
}

spec fn Volume.has_whole_files(self) -> Bool {
  every _, node in @tree.nodes { node.file_size() <= node.blocks.size * block_size }
}

spec fn Volume.is_tagged(self) -> Bool {
  every id, node in @tree.nodes {
    every index, address in node.blocks {
      @store.tags.get(address) is some(tag) and tag.owner == id and tag.index == index
    }
  }
}

spec fn Volume.has_exact_backlog(self) -> Bool {
  opaque

  every _, node in @tree.nodes {
    every address in node.blocks {
      node.permitted.has(address.device) or @backlog.get(node.permitted, address) is not none
    }
  }
    and every permitted: DeviceSet, address: Address {
      if @backlog.get(permitted, address) is some(stray) {
        @tree.block(stray.owner, stray.index) == address and @is_misplaced(stray, permitted)
      }
    }
}

// Whether a block belongs on these devices, and lies on another.
spec fn Volume.is_misplaced(self, stray: Stray, permitted: DeviceSet) -> Bool {
  @tree.nodes.get(stray.owner) is some(node)
    and node.permitted == permitted
    and node.blocks.get(stray.index) is some(address)
    and not permitted.has(address.device)
}

// Whether a block is stored, but is no part of any file or directory. It's a draft or an old copy.
spec fn Volume.is_spare(self, address: Address) -> Bool {
  @store.tags.get(address) is some(tag) and @tree.block(tag.owner, tag.index) != address
}

spec fn Volume.has_no_spares(self) -> Bool {
  every address: Address { not @is_spare(address) }
}

spec fn Volume.has_spares_of(self, other: Volume) -> Bool {
  every address: Address {
    @is_spare(address) == other.is_spare(address)
      and (not @is_spare(address) or @store.tags.get(address) == other.store.tags.get(address))
  }
}

// Whether every block that's stored, and not yet wiped, is on a device that its owner permits.
spec fn Volume.is_all_home(self) -> Bool {
  every address, tag in @store.tags { @permits(tag.owner, address.device) }
}

// Whether no file or directory has a block on a device, and no draft or old copy is there either.
spec fn Volume.has_nothing_on(self, device: Device) -> Bool {
  every address, _ in @store.tags { address.device != device } and every _, node in @tree.nodes {
    every address in node.blocks { address.device != device }
  }
}
