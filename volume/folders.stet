// Making, listing and removing things in folders.

part of homefs

// A file has its size in bytes, and a folder its own rule, if it has one.
pub type Kind = file(Size) | folder(DeviceSet?)

// `permitted` is what's left after the rules of all the folders above.
pub data Info { name: Text, kind: Kind, permitted: DeviceSet }

// Makes a folder. What's in it may only lie on the devices that both `rule` and the folder around
// it permit. Its own name belongs to the folder around it.
pub fn Volume.make_folder(edit self, path: Str, rule: DeviceSet? = none)
    fails DeviceFailure | Refusal uses Devices {
  claim before Devices.write(device, _, _) { (old self).permits_parent(path, device) }
  claim if succeeds { Volume.check_devices(_, rule) returned _ }

  @check_latest()
  (folder, name) = @find_parent(path)
  if @tree.nodes[folder].children.has(name) { fail Refusal.already_exists }
  @check_devices(rule)
  access = narrow(@tree.nodes[folder].access(), :folder(rule))
  if access.permitted.is_empty() { fail Refusal.no_device_left }
  @create(folder, name, :folder(rule), [])
}

pub fn Volume.info(self, path: Str) -> Info fails Refusal { info_of(@tree.nodes[@find(path)]) }

// Returns what's in a folder, in the order of the names' bytes.
pub fn Volume.list(self, path: Str) -> List<Info> fails Refusal {
  var infos = @tree.folder(@find(path)).children.map((_, id) => info_of(@tree.nodes[id]))
  infos.sort_by(info => info.name[..])
  infos
}

// Removes a file or an empty folder, and wipes its name and its blocks. This needs no free space.
pub fn Volume.remove(edit self, path: Str) fails DeviceFailure | Refusal uses Devices {
  claim before Devices.write(device, _, _) { (old self).permits_holder(path, device) }

  @check_latest()
  id = @find(path)
  place = @tree.nodes[id].place else fail Refusal.is_root
  if not @tree.nodes[id].children.is_empty() { fail Refusal.not_empty }

  @is_changing = true
  slot = transit.begin_removal(@tree.nodes[place.folder].permitted, id, @slot_at(place))
  @tree.unlink(id)
  node = @tree.nodes.swap_remove(id) else panic("the node was just found")
  proof tree.removal_is_sound(old @tree, @outermost(), id, @tree)
  @release(node.permitted, node.blocks)
  transit.finish(slot)
  proof removal_is_accounted_for(old self, id, self)
  @is_changing = false
}

// A rule may name a removed device, but not a number that some other device could still be given.
fn Volume.check_devices(self, rule: DeviceSet?) {
  claim if succeeds and rule is some(named) {
    every device: Device { not named.has(device) or device < @roster.next_number() }
  }

  if rule is some(named) and named.bits.bit_width() > @roster.next_number() {
    fail Refusal.unknown_device
  }
}

fn info_of(node: Node) -> Info {
  kind: Kind = match node.entry.body {
    :file(file) => :file(file.size)
    :folder(rule) => :folder(rule)
  }

  Info { name: node.entry.name, kind, permitted: node.permitted }
}
