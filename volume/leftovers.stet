// The blocks that a mount finds outside the tree. It wipes those that an interrupted change left,
// and fails if there are any others.

part of homefs

// The owners in transit, and whatever is still listed below a folder among them. Each comes after
// the folder that it's in.
fn Volume.find_unfinished(self, in_transit: [Entry], loader: Loader) -> Set<u64> {
  claim if succeeds {
    every owner in result {
      any met: Entry { met.id == owner and has_met(met, in_transit) }
    }
  }

  // So nothing that has lost its entry is among them, and no file can pass for a directory.
  claim before Volume.read_entries(_, address) {
    any met: Entry {
      has_met(met, in_transit)
        and met.body is :folder(_)
        and any found in loader.candidates(met.id) { found.address == address }
    }
  }

  var owners = Set<u64>(), unvisited = copy in_transit
  while unvisited.pop() is some(next) {
    invariant every waiting in unvisited { has_met(waiting, in_transit) }

    if not owners.add(next.id) or next.body is :file(_) { continue }

    // These are only the whole blocks. One that's being wiped lists nothing that still has any.
    blocks = loader.unclaimed.get(next.id) else continue
    for found in blocks { unvisited.append(@read_entries(found.address)) }
  }

  owners
}

// Whether an entry is in transit, or is in a directory that the call so far has read.
spec fn has_met(met: Entry, in_transit: [Entry]) -> Bool {
  in_transit.has(met) or any Volume.read_entries(_, _) returned listed { listed.has(met) }
}

// The entries in a block of a directory.
fn Volume.read_entries(self, address: Address) -> List<Entry> {
  var block = [u8(0); block_size], entries = List<Entry>()
  start = @store.offset_of(address)
  Devices.read(address.device, start, edit block)
  for at in 0..slots_per_block {
    bytes = block.chunk(at, slot_size)
    if records.is_blank(bytes) { continue }

    entries.push(decode(Slot { device: address.device, offset: start + at * slot_size }, bytes))
  }

  entries
}

// Fails unless an interrupted change left what the mount is about to wipe. Otherwise an entry, a
// directory or a seal has been lost, and wiping would destroy what could still be rescued.
fn Volume.check_leftovers(
  self,
  unclaimed_owners: [u64],
  survey: Survey,
  unfinished: Set<u64>,
  is_first_format: Bool,
) {
  claim if succeeds and not is_first_format {
    every owner in unclaimed_owners { unfinished.has(owner) }
  }

  for tag in survey.at_stake {
    // A directory never shrinks, and a block is blank when it's added to one.
    if @tree.nodes.get(tag.owner) is some(owner)
        and owner.entry.body is :folder(_)
        and tag.index >= owner.blocks.size {
      fail Damage.inconsistent
    }
  }

  var stranded = Set.of(unclaimed_owners)
  for tag in survey.at_stake + survey.emptied {
    if not @tree.nodes.has(tag.owner) { stranded.add(tag.owner) }
    if @has_lost_seal(tag) { fail Damage.inconsistent }
  }

  if is_first_format {
    // All that's known is that a change creates or removes one owner at most.
    if stranded.size > 1 { fail Damage.inconsistent }
  } else if stranded.any(owner => not unfinished.has(owner)) {
    fail Damage.inconsistent
  }
}

// Whether an unsealed block was saved as part of a file, which has been given an older one instead.
// A block is sealed before its file's entry comes to its version, and until a later one replaces
// it. This protects even a file that has no fingerprint.
fn Volume.has_lost_seal(self, unsealed: Tag) -> Bool {
  @tree.nodes.get(unsealed.owner) is some(owner)
    and owner.entry.body is :file(file)
    and unsealed.index < owner.blocks.size
    and unsealed.version <= file.version
    and unsealed.version > @store.read_versions([owner.blocks[Int(unsealed.index)]])[0]
}

// Wipes every block that isn't in the tree. A directory goes only after all that it lists, so that
// if this is interrupted, the next mount can still tell what's left from what has lost its entry.
fn Volume.wipe_leftovers(edit self, scraps: [Address], loader: Loader, unfinished: Set<u64>) {
  proved require @is_changing and loader.agrees_with(self)
  proved require every address in scraps { not @store.tags.has(address) }
  claim if succeeds { @is_accounted_for() and @has_no_spares() }

  @store.release(scraps + loader.stale)

  // In the first format, an owner that's unclaimed isn't in transit.
  owners = unfinished.union(Set.of(loader.unclaimed.keys())).keys()
  for at, owner in reverse owners {
    invariant @is_accounted_for()
    invariant every address, tag in @store.tags {
      (old @store.tags).get(address) == tag
        and (not @is_spare(address)
          or (loader.unclaimed.has(tag.owner) and not owners[at..].has(tag.owner)))
    }

    blocks = loader.unclaimed.get(owner) else continue
    @store.release(blocks.map(found => found.address))
  }
}
