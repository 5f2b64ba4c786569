// Reading the tree into memory, from the root down, for a mount.

part of homefs

type Loader {
  unclaimed: Map<u64, List<Found>>,  // The blocks of each owner that hasn't been reached yet.
  unread: List<u64> = [],            // The folders whose directories are still to be read.
  stale: List<Address> = [],
}

// Whether the blocks that aren't in the tree so far are just the stale ones and the unclaimed.
spec fn Loader.agrees_with(self, volume: Volume) -> Bool {
  volume.is_accounted_for()
    and every owner, blocks in @unclaimed {
      not volume.tree.nodes.has(owner) and store.lists_each_once(blocks) and every found in blocks {
        found.tag.owner == owner and volume.store.tags.get(found.address) == found.tag
      }
    }
    and every address in @stale {
      volume.is_spare(address) and volume.tree.nodes.has(volume.store.tags[address].owner)
    }
    and every address, tag in volume.store.tags {
      not volume.is_spare(address)
        or @stale.has(address)
        or @candidates(tag.owner).has(Found { address, tag })
    }
}

spec fn Loader.candidates(self, owner: u64) -> [Found] { @unclaimed.get(owner) else [] }

fn Volume.load_tree(edit self, edit loader: Loader) {
  proved require @is_changing and @tree.nodes.is_empty()
  proved require loader.agrees_with(self)
  claim if succeeds { @tree.is_sound(@outermost()) and loader.agrees_with(self) }

  root_entry = directory.read_entry(root_slot)
  if root_entry.id != root or root_entry.body is :file(_) { fail Damage.inconsistent }

  @load_node(root_entry, none, @outermost(), edit loader)
  while loader.unread.pop() is some(folder) {
    invariant @tree.is_sound(@outermost()) and loader.agrees_with(self)

    @load_directory(folder, edit loader)
  }
}

fn Volume.load_directory(edit self, folder: u64, edit loader: Loader) {
  proved require @is_changing and @tree.is_sound(@outermost())
  proved require loader.agrees_with(self)
  claim if succeeds { @tree.is_sound(@outermost()) and loader.agrees_with(self) }

  access = @tree.nodes[folder].access()
  for index in reverse 0..@tree.nodes[folder].blocks.size {
    block = DirectoryBlock.read(@slot_at(Place { folder, position: index * slots_per_block }))
    for at in reverse 0..slots_per_block {
      invariant @tree.nodes.get(folder) is some(node) and node.access() == access
      invariant @tree.is_sound(@outermost()) and loader.agrees_with(self)

      place = Place { folder, position: index * slots_per_block + at }
      if block.entry(at) is some(child) {
        @load_child(child, place, access, edit loader)
      } else {
        spec before = self
        @tree.nodes[folder].vacant.push(place.position)
        proof tree.same_shape_is_sound(before.tree, @outermost(), @tree)
        proof same_blocks_are_accounted_for(before, self)
      }
    }
  }
}

// `outer` is the access of the folder that lists it.
fn Volume.load_child(
  edit self,
  take child: Entry,
  place: Place,
  outer: Access,
  edit loader: Loader,
) {
  proved require @is_changing and @tree.is_sound(@outermost())
  proved require loader.agrees_with(self)
  proved require @tree.nodes.get(place.folder) is some(node) and node.access() == outer
  claim if succeeds { @tree.is_sound(@outermost()) and loader.agrees_with(self) }
  claim if succeeds {
    @tree.nodes.get(place.folder) is some(node) and node.access() == outer
  }

  spec id = child.id
  is_repeated = @tree.nodes[place.folder].children.put(copy child.name, child.id) is not none
  if is_repeated or not entry.is_valid_name(child.name) { fail Damage.inconsistent }
  @tree.depths = proof_only(@tree.depths_with(child.id, place.folder))
  @load_node(child, place, outer, edit loader)
  proof tree.addition_is_sound(old @tree, @outermost(), id, place.folder, @tree)
}

fn Volume.load_node(
  edit self,
  take loaded: Entry,
  place: Place?,
  outer: Access,
  edit loader: Loader,
) {
  proved require @is_changing and loader.agrees_with(self)
  claim if succeeds { loader.agrees_with(self) }

  // A block that has been relocated is never given up for a copy on a forbidden device.
  claim if succeeds {
    @tree.nodes.get(loaded.id) is some(node)
      and prefers_permitted((old loader).candidates(loaded.id), node.blocks, node.permitted)
  }

  id = loaded.id
  Access { permitted, nameable } = narrow(outer, loaded.body)
  if permitted.is_empty() or @tree.nodes.has(id) { fail Damage.inconsistent }
  @tree.skip_serials_below(id.checked_add(1) else fail Damage.inconsistent)

  if loaded.body is :folder(_) { loader.unread.push(id) }
  blocks = loader.claim_blocks(loaded, permitted)
  @backlog.add(permitted, id, blocks)
  @tree.nodes.put(id, Node { entry: loaded, place, permitted, nameable, blocks })
}
