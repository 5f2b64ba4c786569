// Making, listing and removing things in folders.

part of homefs

// A file has its size in bytes, and a folder its own rule, if it has one.
pub type Kind = file(Size) | folder(DeviceSet?)

// `permitted` is what's left after the rules of all the folders above.
pub data Info { name: Text, kind: Kind, permitted: DeviceSet }

// What `remove_all` took. The folders include the one that was named, and the blocks include those
// of directories.
pub data Removed { files: Size, folders: Size, blocks: Size }

// Makes a folder. What's in it may only lie on the devices that both `rule` and the folder around
// it permit. Its own name belongs to the folder around it.
pub fn Volume.make_folder(edit self, path: Str, rule: DeviceSet? = none)
    fails DeviceFailure | Refusal uses Devices {
  claim before Devices.write(device, _, _) { (old self).permits_parent(path, device) }
  claim if succeeds { Volume.check_devices(_, rule) returned _ }

  @check_latest()
  (folder, name) = @find_parent(path)
  if @tree.nodes[folder].children.has(name) { fail Refusal.already_exists }
  @check_devices(rule)
  access = narrow(@tree.nodes[folder].access(), :folder(rule))
  if access.permitted.is_empty() { fail Refusal.no_device_left }
  @create(folder, name, :folder(rule), [])
}

pub fn Volume.info(self, path: Str) -> Info fails Refusal { info_of(@tree.nodes[@find(path)]) }

// Returns what's in a folder, in the order of the names' bytes.
pub fn Volume.list(self, path: Str) -> List<Info> fails Refusal {
  var infos = @tree.folder(@find(path)).children.map((_, id) => info_of(@tree.nodes[id]))
  infos.sort_by(info => info.name[..])
  infos
}

// Removes a file or an empty folder, and wipes its name and its blocks. This needs no free space.
pub fn Volume.remove(edit self, path: Str) fails DeviceFailure | Refusal uses Devices {
  claim before Devices.write(device, _, _) { (old self).permits_holder(path, device) }

  @check_latest()
  id = @find(path)
  place = @tree.nodes[id].place else fail Refusal.is_root
  if not @tree.nodes[id].children.is_empty() { fail Refusal.not_empty }
  _ = @take_out(id, place)
}

// Removes a file, or a folder with everything below it, and wipes all of their names and blocks.
// It's one atomic change, which needs no free space and moves no block.
pub fn Volume.remove_all(edit self, path: Str) -> Removed fails DeviceFailure | Refusal
    uses Devices {
  claim before Devices.write(device, _, _) { (old self).permits_holder(path, device) }

  @check_latest()
  id = @find(path)
  place = @tree.nodes[id].place else fail Refusal.is_root
  @take_out(id, place)
}

// It all takes effect when the entry of `top` leaves its directory. After that there are only
// wipes, and each folder goes after all that's in it, so that a mount can find whatever is left.
fn Volume.take_out(edit self, top: u64, place: Place) -> Removed {
  @is_changing = true
  has_children = not @tree.nodes[top].children.is_empty()
  slot =
    transit.begin_removal(@tree.nodes[place.folder].permitted, top, @slot_at(place), has_children)
  var removed = Removed { files: 0, folders: 0, blocks: 0 }, next = top
  loop {
    id = @tree.leaf_below(next)
    next = @tree.place_of(id).folder
    @discard(id, edit removed)
    if id == top { break }
  }

  transit.finish(slot)
  @is_changing = false
  removed
}

// Forgets a file or an empty folder, wipes its blocks, and counts them.
fn Volume.discard(edit self, id: u64, edit removed: Removed) {
  @tree.unlink(id)
  node = @tree.nodes.swap_remove(id) else panic("the node was just found")
  proof tree.removal_is_sound(old @tree, @outermost(), id, @tree)
  @release(node.permitted, node.blocks)
  proof removal_is_accounted_for(old self, id, self)
  if node.entry.body is :file(_) { removed.files += 1 } else { removed.folders += 1 }
  removed.blocks += node.blocks.size
}

// A rule may name a removed device, but not a number that some other device could still be given.
fn Volume.check_devices(self, rule: DeviceSet?) {
  claim if succeeds and rule is some(named) {
    every device: Device { not named.has(device) or device < @roster.next_number() }
  }

  if rule is some(named) and named.bits.bit_width() > @roster.next_number() {
    fail Refusal.unknown_device
  }
}

fn info_of(node: Node) -> Info {
  kind: Kind = match node.entry.body {
    :file(file) => :file(file.size)
    :folder(rule) => :folder(rule)
  }

  Info { name: node.entry.name, kind, permitted: node.permitted }
}
