// Making a volume, and loading one from its devices.

part of homefs

// Wipes all the devices, and makes an empty volume on them. Give each volume its own `id`, so that
// a device from another one is refused.
pub fn Volume.format(id: u64) -> Volume fails DeviceFailure | Damage | BadDevices uses Devices {
  layouts = layout.measure()
  _ = Lease.acquire()  // This stops the older volumes before anything of theirs is wiped.
  generation = layout.erase(layouts)
  root_entry = Entry { id: root, name: "", body: :folder(none) }
  journal.fill(Disks.new(), DeviceSet.first(layouts.size), root_slot, root_entry.encode())
  layout.write_labels(Origin { volume_id: id, device_count: u8(layouts.size), generation }, layouts)
  Volume.mount()
}

// Loads the volume. If a change was interrupted, it's finished or undone, and its leftovers wiped.
// From now on, every older `Volume` refuses to use the devices. A position that isn't one of the
// volume's devices is left alone, whatever is there.
pub fn Volume.mount() -> Volume fails DeviceFailure | Damage | BadDevices uses Devices {
  claim if succeeds { result.lease is some(held) and Lease.acquire returned held }
  claim before Store.release(_, _) { Lease.acquire returned _ }
  claim if fails Damage(_) { Store.release never called }

  // Whoever owned a whole block is still in the tree, unless it was on its way in or out.
  claim if succeeds {
    Store.survey returned _ and Volume.find_unfinished returned _
  }

  claim before Volume.find_unfinished(_, in_transit, _) { transit.entries returned in_transit }
  claim if succeeds and not layout.is_first_format returned true {
    every Store.survey(_) returned survey {
      every Volume.find_unfinished(_, _, _) returned unfinished {
        every found in survey.whole {
          result.tree.nodes.has(found.tag.owner) or unfinished.has(found.tag.owner)
        }
      }
    }
  }

  roster = Roster.load()
  (disks, layouts) = roster.identify_disks()

  // If a device failed while the power stayed on, what's read here might not be durable yet.
  for device in roster.devices.list() { Devices.flush(device) }
  journal.recover(layouts)

  var volume = Volume {
    devices: roster.devices,
    roster,
    store: Store.new(disks, layouts),
    is_changing: true,
  }

  survey = volume.store.survey()
  var loader = Loader { unclaimed: survey.whole.group_by(found => found.tag.owner) }
  prove loader.agrees_with(volume)
  volume.load_tree(edit loader)
  prove every found in survey.whole { volume.store.tags.get(found.address) == found.tag }
  prove every found in survey.whole {
    volume.tree.nodes.has(found.tag.owner) or loader.unclaimed.has(found.tag.owner)
  }

  is_first_format = layout.is_first_format()
  unfinished = volume.find_unfinished(transit.entries(layouts), loader)
  volume.check_leftovers(loader.unclaimed.keys(), survey, unfinished, is_first_format)
  prove is_first_format or every found in survey.whole {
    volume.tree.nodes.has(found.tag.owner) or unfinished.has(found.tag.owner)
  }

  // This comes late, so that a mount which finds damage leaves an older volume able to read. The
  // replay can't have misled one, since a volume that left a journal entry already needs a mount.
  lease = Lease.acquire()
  volume.lease = lease

  // An older image of a disk may still have the blocks of an id that's no longer in the tree.
  volume.tree.next_id = max(volume.tree.next_id, lease.first_id())

  volume.wipe_leftovers(survey.scraps, loader, unfinished)

  // These come last, so that the next mount can still account for the leftovers if this one fails.
  transit.finish_all(layouts)
  if is_first_format { layout.upgrade() }
  volume.is_changing = false
  volume
}

// The owners in transit, and whatever is still listed below a folder among them. Each comes after
// the folder that it's in.
fn Volume.find_unfinished(self, in_transit: [Entry], loader: Loader) -> Set<u64> {
  claim if succeeds {
    every owner in result {
      any met: Entry { met.id == owner and has_met(met, in_transit) }
    }
  }

  // So nothing that has lost its entry is among them, and no file can pass for a directory.
  claim before Volume.read_entries(_, address) {
    any met: Entry {
      has_met(met, in_transit)
        and met.body is :folder(_)
        and any found in loader.candidates(met.id) { found.address == address }
    }
  }

  var owners = Set<u64>(), unvisited = copy in_transit
  while unvisited.pop() is some(next) {
    invariant every waiting in unvisited { has_met(waiting, in_transit) }

    if not owners.add(next.id) or next.body is :file(_) { continue }

    // These are only the whole blocks. One that's being wiped lists nothing that still has any.
    blocks = loader.unclaimed.get(next.id) else continue
    for found in blocks { unvisited.append(@read_entries(found.address)) }
  }

  owners
}

// Whether an entry is in transit, or is in a directory that the call so far has read.
spec fn has_met(met: Entry, in_transit: [Entry]) -> Bool {
  in_transit.has(met) or any Volume.read_entries(_, _) returned listed { listed.has(met) }
}

// The entries in a block of a directory.
fn Volume.read_entries(self, address: Address) -> List<Entry> {
  var block = [u8(0); block_size], entries = List<Entry>()
  start = @store.offset_of(address)
  Devices.read(address.device, start, edit block)
  for at in 0..slots_per_block {
    bytes = block.chunk(at, slot_size)
    if records.is_blank(bytes) { continue }

    entries.push(decode(Slot { device: address.device, offset: start + at * slot_size }, bytes))
  }

  entries
}

// Wipes every block that isn't in the tree. A directory goes only after all that it lists, so that
// if this is interrupted, the next mount can still tell what's left from what has lost its entry.
fn Volume.wipe_leftovers(edit self, scraps: [Address], loader: Loader, unfinished: Set<u64>) {
  proved require @is_changing and loader.agrees_with(self)
  proved require every address in scraps { not @store.tags.has(address) }
  claim if succeeds { @is_accounted_for() and @has_no_spares() }

  @store.release(scraps + loader.stale)

  // In the first format, an owner that's unclaimed isn't in transit.
  owners = unfinished.union(Set.of(loader.unclaimed.keys())).keys()
  for at, owner in reverse owners {
    invariant @is_accounted_for()
    invariant every address, tag in @store.tags {
      (old @store.tags).get(address) == tag
        and (not @is_spare(address)
          or (loader.unclaimed.has(tag.owner) and not owners[at..].has(tag.owner)))
    }

    blocks = loader.unclaimed.get(owner) else continue
    @store.release(blocks.map(found => found.address))
  }
}

// Fails unless an interrupted change left what the mount is about to wipe. Otherwise an entry, a
// directory or a seal has been lost, and wiping would destroy what could still be rescued.
fn Volume.check_leftovers(
  self,
  unclaimed_owners: [u64],
  survey: Survey,
  unfinished: Set<u64>,
  is_first_format: Bool,
) {
  claim if succeeds and not is_first_format {
    every owner in unclaimed_owners { unfinished.has(owner) }
  }

  for tag in survey.at_stake {
    // A directory never shrinks, and a block is blank when it's added to one.
    if @tree.nodes.get(tag.owner) is some(owner)
        and owner.entry.body is :folder(_)
        and tag.index >= owner.blocks.size {
      fail Damage.inconsistent
    }
  }

  var stranded = Set.of(unclaimed_owners)
  for tag in survey.at_stake + survey.emptied {
    if not @tree.nodes.has(tag.owner) { stranded.add(tag.owner) }
    if @has_lost_seal(tag) { fail Damage.inconsistent }
  }

  if is_first_format {
    // All that's known is that a change creates or removes one owner at most.
    if stranded.size > 1 { fail Damage.inconsistent }
  } else if stranded.any(owner => not unfinished.has(owner)) {
    fail Damage.inconsistent
  }
}

// Whether an unsealed block was saved as part of a file, which has been given an older one instead.
// A block is sealed before its file's entry comes to its version, and until a later one replaces
// it. This protects even a file that has no fingerprint.
fn Volume.has_lost_seal(self, unsealed: Tag) -> Bool {
  @tree.nodes.get(unsealed.owner) is some(owner)
    and owner.entry.body is :file(file)
    and unsealed.index < owner.blocks.size
    and unsealed.version <= file.version
    and unsealed.version > @store.read_versions([owner.blocks[Int(unsealed.index)]])[0]
}

type Loader {
  unclaimed: Map<u64, List<Found>>,  // The blocks of each owner that hasn't been reached yet.
  unread: List<u64> = [],            // The folders whose directories are still to be read.
  stale: List<Address> = [],
}

// Whether the blocks that aren't in the tree so far are just the stale ones and the unclaimed.
spec fn Loader.agrees_with(self, volume: Volume) -> Bool {
  volume.is_accounted_for()
    and every owner, blocks in @unclaimed {
      not volume.tree.nodes.has(owner) and store.lists_each_once(blocks) and every found in blocks {
        found.tag.owner == owner and volume.store.tags.get(found.address) == found.tag
      }
    }
    and every address in @stale {
      volume.is_spare(address) and volume.tree.nodes.has(volume.store.tags[address].owner)
    }
    and every address, tag in volume.store.tags {
      not volume.is_spare(address)
        or @stale.has(address)
        or @candidates(tag.owner).has(Found { address, tag })
    }
}

spec fn Loader.candidates(self, owner: u64) -> [Found] { @unclaimed.get(owner) else [] }

// Whether each chosen block is on a permitted device, if any copy of it that was offered is.
spec fn prefers_permitted(offered: [Found], chosen: [Address], permitted: DeviceSet) -> Bool {
  every copied in offered {
    every kept in offered {
      if kept.tag == copied.tag
          and chosen.has(kept.address)
          and permitted.has(copied.address.device) {
        permitted.has(kept.address.device)
      }
    }
  }
}

fn Volume.load_tree(edit self, edit loader: Loader) {
  proved require @is_changing and @tree.nodes.is_empty()
  proved require loader.agrees_with(self)
  claim if succeeds { @tree.is_sound(@outermost()) and loader.agrees_with(self) }

  var bytes = [u8(0); slot_size]
  Devices.read(root_slot.device, root_slot.offset, edit bytes)
  root_entry = decode(root_slot, bytes)
  if root_entry.id != root or root_entry.body is :file(_) { fail Damage.inconsistent }

  @load_node(root_entry, none, @outermost(), edit loader)
  while loader.unread.pop() is some(folder) {
    invariant @tree.is_sound(@outermost()) and loader.agrees_with(self)

    @load_directory(folder, edit loader)
  }
}

fn Volume.load_directory(edit self, folder: u64, edit loader: Loader) {
  proved require @is_changing and @tree.is_sound(@outermost())
  proved require loader.agrees_with(self)
  claim if succeeds { @tree.is_sound(@outermost()) and loader.agrees_with(self) }

  access = @tree.nodes[folder].access()
  var block = [u8(0); block_size]
  for index in reverse 0..@tree.nodes[folder].blocks.size {
    invariant @tree.nodes.get(folder) is some(node) and node.access() == access
    invariant @tree.is_sound(@outermost()) and loader.agrees_with(self)

    start = @slot_at(Place { folder, position: index * slots_per_block })
    Devices.read(start.device, start.offset, edit block)
    for at in reverse 0..slots_per_block {
      invariant @tree.nodes.get(folder) is some(node) and node.access() == access
      invariant @tree.is_sound(@outermost()) and loader.agrees_with(self)

      place = Place { folder, position: index * slots_per_block + at }
      bytes = block.chunk(at, slot_size)
      if records.is_blank(bytes) {
        @tree.nodes[folder].vacant.push(place.position)
        continue
      }

      child = decode(Slot { ..start, offset: start.offset + at * slot_size }, bytes)
      spec before = @tree
      spec id = child.id
      is_repeated = @tree.nodes[folder].children.put(copy child.name, child.id) is not none
      if is_repeated or not entry.is_valid_name(child.name) { fail Damage.inconsistent }
      @tree.depths = proof_only(@tree.depths_with(child.id, folder))
      @load_node(child, place, access, edit loader)
      proof tree.addition_is_sound(before, @outermost(), id, folder, @tree)
    }
  }
}

fn decode(slot: Slot, bytes: [u8]) -> Entry {
  Entry.decode(bytes) else fail Damage.bad_bytes(slot.device, slot.offset)
}

fn Volume.load_node(
  edit self,
  take loaded: Entry,
  place: Place?,
  outer: Access,
  edit loader: Loader,
) {
  proved require @is_changing and loader.agrees_with(self)
  claim if succeeds { loader.agrees_with(self) }

  // A block that has been relocated is never given up for a copy on a forbidden device.
  claim if succeeds {
    @tree.nodes.get(loaded.id) is some(node)
      and prefers_permitted((old loader).candidates(loaded.id), node.blocks, node.permitted)
  }

  id = loaded.id
  Access { permitted, nameable } = narrow(outer, loaded.body)
  if permitted.is_empty() or @tree.nodes.has(id) { fail Damage.inconsistent }
  @tree.next_id = max(@tree.next_id, id.checked_add(1) else fail Damage.inconsistent)

  if loaded.body is :folder(_) { loader.unread.push(id) }
  blocks = loader.claim_blocks(loaded, permitted)
  @backlog.add(permitted, id, blocks)
  @tree.nodes.put(id, Node { entry: loaded, place, permitted, nameable, blocks })
}

// Chooses the blocks that make up a file or a directory. Its other blocks are stale: drafts that
// were never committed, and blocks that had been replaced, cut off or relocated, but not yet wiped.
fn Loader.claim_blocks(edit self, owner: Entry, permitted: DeviceSet) -> List<Address> {
  spec offered = (old self).candidates(owner.id)

  proved require store.lists_each_once(offered)
  claim if succeeds {
    not @unclaimed.has(owner.id) and every other: u64 {
      other == owner.id or identical(@unclaimed.get(other), (old @unclaimed).get(other))
    }
  }

  claim if succeeds and owner.body is :file(file) { file.size <= result.size * block_size }
  claim if succeeds {
    every index, address in result {
      any found in offered { found.address == address and found.tag.index == index }
    }
  }

  claim if succeeds {
    every address: Address {
      @stale.has(address)
        == ((old @stale).has(address)
          or (not result.has(address) and any found in offered { found.address == address }))
    }
  }

  claim if succeeds { prefers_permitted(offered, result, permitted) }

  candidates = @unclaimed.swap_remove(owner.id) else []
  (count, version) = match owner.body {
    :file(file) => (file.size.ceil_div(block_size), file.version)
    :folder(_) => (Set.of(candidates.map(found => found.tag.index)).size, u64(0))
  }

  if count > candidates.size { fail Damage.inconsistent }
  var chosen = List<Found?>.filled(count, none)
  for at, found in candidates {
    invariant chosen.size == count
    invariant every choice in chosen {
      if choice is some(kept) { kept.tag.version <= version }
    }

    invariant every seen in candidates[..at] {
      if seen.tag.index < count and seen.tag.version <= version {
        chosen[seen.tag.index] is some(kept) and not rank(seen, permitted) > rank(kept, permitted)
      }
    }

    invariant every index, choice in chosen {
      if choice is some(kept) { candidates[..at].has(kept) and kept.tag.index == index }
    }

    invariant every address in old @stale { @stale.has(address) }
    invariant every seen in candidates[..at] { @stale.has(seen.address) or is_chosen(chosen, seen) }
    invariant every address in @stale {
      (old @stale).has(address)
        or any seen in candidates[..at] { seen.address == address and not is_chosen(chosen, seen) }
    }

    if found.tag.index >= count or found.tag.version > version {
      @stale.push(found.address)
      continue
    }

    edit best = chosen[Int(found.tag.index)]
    if best is some(rival) and rank(rival, permitted) > rank(found, permitted) {
      @stale.push(found.address)
    } else if replace(edit best, found) is some(rival) {
      @stale.push(rival.address)
    }
  }

  if owner.body is :file(file) { check_fingerprint(file, chosen) }
  chosen.map(found => found?.address else fail Damage.inconsistent)
}

// Fails if a block of the file has been lost, and another version of it has been chosen instead.
fn check_fingerprint(file: FileState, chosen: [Found?]) {
  saved = file.fingerprint else return
  var fingerprint = Fingerprint {}
  for choice in chosen {
    if choice is some(found) { fingerprint = fingerprint.plus(1, found.tag.version) }
  }

  if fingerprint != saved { fail Damage.inconsistent }
}

// The latest version wins, and of two copies of it, the one that has been relocated.
fn rank(found: Found, permitted: DeviceSet) -> (u64, Bool) {
  (found.tag.version, permitted.has(found.address.device))
}
