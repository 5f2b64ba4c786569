// The blocks that a mount finds outside the tree. It wipes those that an interrupted change left,
// and fails if there are any others.

part of homefs

// The owners in transit, and whatever is still listed below a folder among them. Each comes after
// the folder that it's in.
fn Volume.find_unfinished(self, in_transit: [Entry], loader: Loader) -> Set<u64> {
  claim if succeeds {
    every owner in result {
      any met: Entry { met.id == owner and has_met(met, in_transit) }
    }
  }

  // So nothing that has lost its entry is among them, and no file can pass for a directory.
  claim before Volume.read_entries(_, address) {
    any met: Entry {
      has_met(met, in_transit)
        and met.body is :folder(_)
        and any found in loader.candidates(met.id) { found.address == address }
    }
  }

  var owners = Set<u64>(), unvisited = copy in_transit
  while unvisited.pop() is some(next) {
    invariant every waiting in unvisited { has_met(waiting, in_transit) }

    if not owners.add(next.id) or next.body is :file(_) { continue }

    // These are only the whole blocks. One that's being wiped lists nothing that still has any.
    blocks = loader.unclaimed.get(next.id) else continue
    for found in blocks { unvisited.append(@read_entries(found.address)) }
  }

  owners
}

// Whether an entry is in transit, or is in a directory that the call so far has read.
spec fn has_met(met: Entry, in_transit: [Entry]) -> Bool {
  in_transit.has(met) or any Volume.read_entries(_, _) returned listed { listed.has(met) }
}

// The entries in a block of a directory.
fn Volume.read_entries(self, address: Address) -> List<Entry> {
  DirectoryBlock.read(Slot { device: address.device, offset: @store.offset_of(address) }).entries()
}

// Fails unless an interrupted change left what the mount is about to wipe. Otherwise a directory's
// block, a seal or an entry has been lost, and wiping would destroy what could still be rescued.
fn Volume.check_leftovers(
  self,
  unclaimed_owners: [u64],
  unsealed: [Unsealed],
  unfinished: Set<u64>,
  is_first_format: Bool,
) {
  claim if succeeds and not is_first_format {
    every owner in unclaimed_owners { unfinished.has(owner) }
  }

  if unsealed.any(block => @is_lost_from_directory(block)) { fail Damage.inconsistent }
  if unsealed.any(block => @is_lost_from_file(block)) { fail Damage.inconsistent }

  stranded = @stranded_owners(unclaimed_owners, unsealed)
  if has_lost_entry(stranded, unfinished, is_first_format) { fail Damage.inconsistent }
}

// Whether an unsealed block was part of a directory, which now seems to end before it. A directory
// never shrinks, and a block is blank when it's added to one.
fn Volume.is_lost_from_directory(self, block: Unsealed) -> Bool {
  not block.is_blank
    and block.tag is some(tag)
    and @tree.nodes.get(tag.owner) is some(owner)
    and owner.entry.body is :folder(_)
    and tag.index >= owner.blocks.size
}

// Whether an unsealed block was saved as part of a file, which has been given an older one instead.
// A block is sealed before its file's entry comes to its version, and until a later one replaces
// it. This protects even a file that has no fingerprint.
fn Volume.is_lost_from_file(self, block: Unsealed) -> Bool {
  block.tag is some(tag)
    and @tree.nodes.get(tag.owner) is some(owner)
    and owner.entry.body is :file(file)
    and tag.index < owner.blocks.size
    and tag.version <= file.version
    and tag.version > @store.read_versions([owner.blocks[Int(tag.index)]])[0]
}

// The owners that have a block, whole or unsealed, and aren't in the tree.
fn Volume.stranded_owners(self, unclaimed_owners: [u64], unsealed: [Unsealed]) -> Set<u64> {
  claim every owner in unclaimed_owners { result.has(owner) }

  var stranded = Set.of(unclaimed_owners)
  for block in unsealed {
    if block.tag is some(tag) and not @tree.nodes.has(tag.owner) { stranded.add(tag.owner) }
  }

  stranded
}

// Whether any owner is stranded that wasn't being created or removed. The first format didn't
// record who was, so all that's known there is that a change strands one owner at most.
fn has_lost_entry(stranded: Set<u64>, unfinished: Set<u64>, is_first_format: Bool) -> Bool {
  if is_first_format { stranded.size > 1 } else { stranded.any(owner => not unfinished.has(owner)) }
}

// Wipes every block that isn't in the tree. A directory goes only after all that it lists, so that
// if this is interrupted, the next mount can still tell what's left from what has lost its entry.
fn Volume.wipe_leftovers(edit self, unsealed: [Unsealed], loader: Loader, unfinished: Set<u64>) {
  proved require @is_changing and loader.agrees_with(self)
  proved require every block in unsealed { not @store.tags.has(block.address) }
  claim if succeeds { @is_accounted_for() and @has_no_spares() }

  @store.release(unsealed.map(block => block.address) + loader.stale)

  // In the first format, an owner that's unclaimed isn't in transit.
  owners = unfinished.union(Set.of(loader.unclaimed.keys())).keys()
  for at, owner in reverse owners {
    invariant @is_accounted_for()
    invariant every address, tag in @store.tags {
      (old @store.tags).get(address) == tag
        and (not @is_spare(address)
          or (loader.unclaimed.has(tag.owner) and not owners[at..].has(tag.owner)))
    }

    blocks = loader.unclaimed.get(owner) else continue
    @store.release(blocks.map(found => found.address))
  }
}
