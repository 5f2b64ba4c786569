// Reading and writing files. A block is never changed in place. Its new version is stored first,
// on a permitted device, and the old one is wiped once the file's entry has been updated.

part of homefs

// Creates a file, or replaces all of one. The old contents take up room until the new are stored.
pub fn Volume.save(edit self, path: Str, contents: [u8]) fails DeviceFailure | Damage | Refusal
    uses Devices {
  claim before Devices.write(device, _, _) { (old self).permits_parent(path, device) }

  @check_latest()
  (folder, name) = @find_parent(path)
  if @tree.nodes[folder].children.get(name) is some(id) {
    @splice(id, 0, contents, contents.size)
  } else {
    fingerprint = Fingerprint {}.plus(contents.size.ceil_div(block_size), version: 0)
    @create(folder, name, :file(FileState { size: contents.size, fingerprint }), contents)
  }
}

// Writes into a file that exists. If `offset` is past the end, the gap is filled with zeros.
pub fn Volume.write_at(edit self, path: Str, offset: Size, bytes: [u8])
    fails DeviceFailure | Damage | Refusal uses Devices {
  claim before Devices.write(device, _, _) { (old self).permits_holder(path, device) }

  @check_latest()
  id = @find(path)
  size = @tree.file(id).size
  if not bytes.is_empty() { @splice(id, offset, bytes, max(size, offset + bytes.size)) }
}

pub fn Volume.append(edit self, path: Str, bytes: [u8]) fails DeviceFailure | Damage | Refusal
    uses Devices {
  claim before Devices.write(device, _, _) { (old self).permits_holder(path, device) }

  @check_latest()
  id = @find(path)
  size = @tree.file(id).size
  if not bytes.is_empty() { @splice(id, size, bytes, size + bytes.size) }
}

// Cuts a file short, or pads it with zeros.
pub fn Volume.resize(edit self, path: Str, size: Size) fails DeviceFailure | Damage | Refusal
    uses Devices {
  claim before Devices.write(device, _, _) { (old self).permits_holder(path, device) }

  @check_latest()
  id = @find(path)
  if size != @tree.file(id).size { @splice(id, size, [], size) }
}

pub fn Volume.read(self, path: Str) -> List<u8> fails DeviceFailure | Damage | Refusal
    uses Devices {
  claim if succeeds { @is_known_latest() }

  @check_latest()
  id = @find(path)
  @read_range(id, 0, @tree.file(id).size)
}

// Returns `size` bytes, or fewer if the file ends first.
pub fn Volume.read_at(self, path: Str, offset: Size, size: Size) -> List<u8>
    fails DeviceFailure | Damage | Refusal uses Devices {
  claim if succeeds { @is_known_latest() }

  @check_latest()
  id = @find(path)
  @read_range(id, offset, min(offset + size, @tree.file(id).size))
}

fn Volume.read_range(self, id: u64, start: Int, end: Int) -> List<u8> {
  if start >= end { return [] }

  // Blocks are read whole, since that's what their checksums cover.
  first = start / block_size
  past = end.ceil_div(block_size)
  size = min(past * block_size, @tree.file(id).size) - first * block_size
  var bytes = @store.get(@tree.nodes[id].blocks[first..past], size)
  bytes.truncate(end - first * block_size)
  bytes.remove_range(0, start % block_size)
  bytes
}

// Puts `bytes` at `offset`, and gives the file a new size.
fn Volume.splice(edit self, id: u64, offset: Size, bytes: [u8], size: Int) {
  proved require not @is_changing
  claim before Devices.write(device, _, _) {
    (old @tree).nodes.get(id) is some(file)
      and file.place is some(place)
      and (old self).permits(place.folder, device)
  }

  claim if succeeds { not @is_changing }
  claim if fails Refusal(_) { @is_untouched_since(old self) }
  claim if fails { @is_changing or @is_untouched_since(old self) }

  // The change is widened to whole blocks, from `start` to `stop`.
  kept = min(offset, @tree.file(id).size)
  start = kept - kept % block_size
  end = offset + bytes.size
  stop = min(end.round_up(block_size), size)
  @check_room(@tree.place_of(id), (stop - start).ceil_div(block_size))
  first = start / block_size
  if start == offset and stop == end { return @replace_blocks(id, first, bytes, Gap {}, size) }

  // The whole blocks between the file's end and `offset` are left out, as they could fill memory.
  var widened = @read_range(id, start, kept)
  skipped = max(offset / block_size - kept.ceil_div(block_size), 0)
  gap = Gap { position: kept.ceil_div(block_size) - first, count: skipped }
  widened.grow_to(offset - start - skipped * block_size, 0)
  widened.extend(bytes)
  widened.append(@read_range(id, end, stop))
  @replace_blocks(id, first, widened, gap, size)
}

// Replaces the blocks from `first` on that `bytes` and `gap` cover, and drops those past the new
// size.
fn Volume.replace_blocks(edit self, id: u64, first: Size, bytes: [u8], gap: Gap, size: Size) {
  proved require not @is_changing and id != root
  proved require @tree.nodes.get(id) is some(file) and first * block_size <= file.file_size()
  claim before Devices.write(device, _, _) {
    (old @tree).nodes.get(id) is some(file)
      and file.place is some(place)
      and (old self).permits(place.folder, device)
  }

  claim @is_changing == fails
  claim if (old @tree).file(id) succeeds { never fails Refusal(_) }

  @is_changing = true
  version = @tree.next_version(id)
  count = bytes.size.ceil_div(block_size) + gap.count
  kept = @fingerprint_without(id, first, count, size.ceil_div(block_size))
  fingerprint = kept.map(rest => rest.plus(count, version))
  first_tag = Tag { owner: id, index: u64(first), version }
  fresh = @store.put(@tree.nodes[id].permitted, first_tag, bytes, gap)
  changed = Entry { ..@tree.nodes[id].entry, body: :file(FileState { size, version, fingerprint }) }
  proof same_blocks_are_accounted_for(old self, self)
  prove every address: Address { @is_spare(address) == fresh.has(address) }
  @write_entry(@tree.place_of(id), changed)

  spec written = self
  prove every at, address in fresh {
    written.store.tags.get(address) is some(tag) and tag.owner == id and tag.index == first + at
  }

  edit node = @tree.nodes[id]
  node.entry = changed
  stale = node.splice_blocks(first, fresh, size.ceil_div(block_size))
  prove @is_tagged()
  prove every address in stale { @is_spare(address) }
  @release(@tree.nodes[id].permitted, stale)
  prove @is_tagged()
  prove @has_whole_files()
  prove every address: Address { not @is_spare(address) } by {
    if @store.tags.get(address) is some(tag) {
      prove written.is_spare(address) == fresh.has(address)
    }
  }

  proof trade_keeps_backlog(written, @tree.nodes[id].permitted, stale, self)
  proof tree.same_shape_is_sound(old @tree, @outermost(), @tree)
  @is_changing = false
}

// The fingerprint of the blocks that a file keeps, if `count` are replaced from `first` on and it's
// left with `total`. Returns none if that can't be known.
fn Volume.fingerprint_without(
  self,
  id: u64,
  first: Size,
  count: Size,
  total: Size,
) -> Fingerprint? {
  if count == total { return Fingerprint {} }

  var fingerprint = try @tree.file(id).fingerprint
  blocks = @tree.nodes[id].blocks
  dropped = blocks[first..].first_items(count) + blocks[min(total, blocks.size)..]

  // A damaged tag mustn't stop the change that gets rid of it.
  versions = @store.read_versions(dropped) catch Damage(_) { return none }
  for version in versions { fingerprint = fingerprint.plus(-1, version) }
  fingerprint
}
