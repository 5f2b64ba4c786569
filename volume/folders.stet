// Making, listing and removing things in folders.

part of homefs

// A file has its size in bytes, and a folder its own rule, if it has one.
pub type Kind = file(Size) | folder(DeviceSet?)

// `permitted` is what's left after the rules of all the folders above.
pub data Info { name: Text, kind: Kind, permitted: DeviceSet }

// What `remove_all` took. The folders include the one that was named, and the blocks include those
// of directories.
pub data Removed { files: Size, folders: Size, blocks: Size }

// Whether these are how many more of each there are in `before` than in `after`.
spec fn Removed.is_difference(self, before: Tree, after: Tree) -> Bool {
  @files == before.file_count() - after.file_count()
    and @folders == before.folder_count() - after.folder_count()
    and @blocks == before.block_count() - after.block_count()
}

// Makes a folder. What's in it may only lie on the devices that both `rule` and the folder around
// it permit. Its own name belongs to the folder around it.
pub fn Volume.make_folder(edit self, path: Str, rule: DeviceSet? = none)
    fails DeviceFailure | Refusal uses Devices {
  claim before Devices.write(device, _, _) { (old self).permits_parent(path, device) }
  claim if succeeds { Volume.check_devices(_, rule) returned _ }

  @check_latest()
  (folder, name) = @find_parent(path)
  if @tree.nodes[folder].children.has(name) { fail Refusal.already_exists }
  @check_devices(rule)
  access = narrow(@tree.nodes[folder].access(), :folder(rule))
  if access.permitted.is_empty() { fail Refusal.no_device_left }
  @create(folder, name, :folder(rule), [])
}

pub fn Volume.info(self, path: Str) -> Info fails Refusal { info_of(@tree.nodes[@find(path)]) }

// Returns what's in a folder, in the order of the names' bytes.
pub fn Volume.list(self, path: Str) -> List<Info> fails Refusal {
  var infos = @tree.folder(@find(path)).children.map((_, id) => info_of(@tree.nodes[id]))
  infos.sort_by(info => info.name[..])
  infos
}

// Removes a file or an empty folder, and wipes its name and its blocks. This needs no free space.
pub fn Volume.remove(edit self, path: Str) fails DeviceFailure | Refusal uses Devices {
  claim before Devices.write(device, _, _) { (old self).permits_holder(path, device) }

  @check_latest()
  id = @find(path)
  place = @tree.nodes[id].place else fail Refusal.is_root
  if not @tree.nodes[id].children.is_empty() { fail Refusal.not_empty }
  _ = @take_out(id, place)
}

// Removes a file, or a folder with everything below it, and wipes all of their names and blocks.
// It's one atomic change, which needs no free space and moves no block.
pub fn Volume.remove_all(edit self, path: Str) -> Removed fails DeviceFailure | Refusal
    uses Devices {
  claim before Devices.write(device, _, _) { (old self).permits_holder(path, device) }

  // Everything at or below the path goes, and nothing else is removed, changed or moved.
  claim if succeeds {
    (old @tree).find(path) returns id and (old @tree).removes(id, @tree)
  }

  claim if succeeds { result.is_difference(old @tree, @tree) }

  // So the blocks that have been wiped are just theirs.
  claim if succeeds {
    every address, tag in old @store.tags { @store.tags.has(address) == @tree.nodes.has(tag.owner) }
  }

  // Neither full devices nor what a folder holds can stop it.
  claim never fails Refusal.no_space
  claim never fails Refusal.not_empty

  @check_latest()
  id = @find(path)
  place = @tree.nodes[id].place else fail Refusal.is_root
  @take_out(id, place)
}

// It all takes effect when the entry of `top` leaves its directory. After that there are only
// wipes, and each folder goes after all that's in it, so that a mount can find whatever is left.
fn Volume.take_out(edit self, top: u64, place: Place) -> Removed {
  proved require not @is_changing and @tree.nodes.get(top) is some(node) and node.place == place
  claim before Devices.write(device, _, _) { (old self).permits(place.folder, device) }
  claim before Store.release(_, _) { transit.begin_removal(owner: top) returned _ }
  claim @is_changing == fails
  claim if succeeds {
    (old @tree).removes(top, @tree) and result.is_difference(old @tree, @tree)
  }

  @is_changing = true
  has_children = not @tree.nodes[top].children.is_empty()
  permitted = @tree.nodes[place.folder].permitted
  slot = transit.begin_removal(@store.disks, permitted, top, @slot_at(place), has_children)
  var removed = Removed { files: 0, folders: 0, blocks: 0 }, next = top
  loop {
    invariant @is_changing and @tree.is_sound(@outermost())
    invariant @is_accounted_for() and @has_no_spares()
    invariant (old @tree).includes(@tree) and removed.is_difference(old @tree, @tree)
    invariant every id, _ in (old @tree).nodes {
      @tree.nodes.has(id) or (old @tree).lies_within(id, top)
    }

    invariant @tree.nodes.has(next) and (old @tree).lies_within(next, top)

    proof tree.ancestors_remain(old @tree, @tree, next, top)
    id = @tree.leaf_below(next)
    proof tree.ancestors_remain(old @tree, @tree, id, top)
    next = @tree.place_of(id).folder
    @discard(id, edit removed)
    if id == top { break }
  }

  prove every id, _ in @tree.nodes { not (old @tree).lies_within(id, top) } by {
    tree.ancestors_remain(old @tree, @tree, id, top)
  }

  transit.finish(slot)
  @is_changing = false
  removed
}

// Forgets a file or an empty folder, wipes its blocks, and counts them.
fn Volume.discard(edit self, id: u64, edit removed: Removed) {
  proved require @is_changing and @tree.is_sound(@outermost())
  proved require @is_accounted_for() and @has_no_spares()
  proved require @tree.nodes.get(id) is some(leaf) and leaf.children.is_empty()
  claim Devices.write never called
  claim if succeeds {
    (old @tree).loses(id, @tree) and @tree.is_sound(@outermost())
  }

  claim if succeeds { @is_accounted_for() and @has_no_spares() }
  claim if succeeds {
    removed.files + @tree.file_count() == old removed.files + (old @tree).file_count()
      and removed.folders + @tree.folder_count() == old removed.folders + (old @tree).folder_count()
      and removed.blocks + @tree.block_count() == old removed.blocks + (old @tree).block_count()
  }

  @tree.unlink(id)
  spec unlinked = @tree
  node = @tree.nodes.swap_remove(id) else panic("the node was just found")
  prove every other, kept in @tree.nodes {
    other != id and identical(unlinked.nodes.get(other), some(kept))
  }

  proof tree.removal_is_sound(old @tree, @outermost(), id, @tree)
  @release(node.permitted, node.blocks)
  proof removal_is_accounted_for(old self, id, self)
  if node.entry.body is :file(_) { removed.files += 1 } else { removed.folders += 1 }
  removed.blocks += node.blocks.size
}

// A rule may name a removed device, but not a number that some other device could still be given.
fn Volume.check_devices(self, rule: DeviceSet?) {
  claim if succeeds and rule is some(named) {
    every device: Device { not named.has(device) or device < @roster.next_number() }
  }

  if rule is some(named) and named.bits.bit_width() > @roster.next_number() {
    fail Refusal.unknown_device
  }
}

fn info_of(node: Node) -> Info {
  kind: Kind = match node.entry.body {
    :file(file) => :file(file.size)
    :folder(rule) => :folder(rule)
  }

  Info { name: node.entry.name, kind, permitted: node.permitted }
}
