// Writing entries to directories. Every change to the tree takes effect in one of these.

part of homefs

const root_slot = Slot { device: 0, offset: layout.root_offset }

fn Volume.slot_at(self, place: Place) -> Slot {
  address = @tree.nodes[place.folder].blocks[place.position / slots_per_block]
  offset = @store.offset_of(address) + place.position % slots_per_block * slot_size
  Slot { device: address.device, offset }
}

fn Volume.next_place(self, folder: u64) -> Place {
  Place { folder, position: @tree.nodes[folder].next_position() }
}

// Refuses unless a folder's devices have room for an entry at this place, and for some more blocks.
// A change calls this before it writes anything, so it never runs out of space halfway.
fn Volume.check_room(self, place: Place, more: Size = 0) {
  folder = @tree.nodes[place.folder]
  is_ready = folder.blocks.get(place.position / slots_per_block) is some(address)
    and folder.permitted.has(address.device)
  if more + Int(not is_ready) > @store.room(folder.permitted) { fail Refusal.no_space }
}

fn Volume.write_entry(edit self, place: Place, written: Entry, vacated: Slot? = none) {
  proved require @is_changing and @is_accounted_for()
  claim before Devices.write(device, _, _) { (old self).permits(place.folder, device) }
  claim @is_changing
  claim @tree.has_shape_of(old @tree)
  claim if succeeds { @is_accounted_for() and @has_spares_of(old self) }
  claim if succeeds {
    every id, node in @tree.nodes { node.entry == (old @tree).nodes[id].entry }
  }

  index = place.position / slots_per_block
  edit folder = @tree.nodes[place.folder]
  permitted = folder.permitted
  if index == folder.blocks.size {
    tag = Tag { owner: place.folder, index: u64(index), version: 0 }
    folder.add_directory_block(@store.put(permitted, tag, [u8(0); block_size])[0])
    proof trade_keeps_backlog(old self, permitted, [], self)
  } else if not permitted.has(folder.blocks[index].device) {
    // This block is waiting to be relocated, and can't be written where it is.
    @move_blocks(permitted, [Stray { owner: place.folder, index }], @devices)
  }

  journal.fill(@store.disks, permitted, @slot_at(place), written.encode(), vacated)
}

// Adds a file or a folder, with these contents.
fn Volume.create(edit self, folder: u64, name: Str, body: Body, contents: [u8]) {
  proved require not @is_changing and @tree.nodes.has(folder)
  proved require not @tree.nodes[folder].children.has(name)
  proved require not narrow(@tree.nodes[folder].access(), body).permitted.is_empty()
  proved require contents.size == if body is :file(file) { file.size } else { 0 }
  claim before Devices.write(device, _, _) { (old self).permits(folder, device) }
  claim if succeeds { not @is_changing }
  claim if fails Refusal(_) { @is_untouched_since(old self) }
  claim if fails { @is_changing or @is_untouched_since(old self) }

  place = @next_place(folder)
  @check_room(place, contents.size.ceil_div(block_size))

  @is_changing = true
  id = @tree.take_id()
  outer = @tree.nodes[folder].access()
  Access { permitted, nameable } = narrow(outer, body)
  slot = transit.begin_creation(@store.disks, outer.permitted, id)

  // Only a file has contents, and it's permitted the same devices as its folder.
  blocks = @store.put(outer.permitted, Tag { owner: id, index: 0, version: 0 }, contents)
  node = Node { entry: Entry { id, name, body }, place, permitted, nameable, blocks }
  proof same_blocks_are_accounted_for(old self, self)
  prove every address: Address { @is_spare(address) == node.blocks.has(address) }
  @write_entry(place, node.entry, vacated: slot)
  proof tree.same_shape_is_sound(old @tree, @outermost(), @tree)
  spec written = self
  spec fresh = node.blocks
  @tree.nodes.put(id, node)
  @tree.link(id, folder)
  @tree.depths = proof_only(@tree.depths_with(id, folder))
  proof tree.addition_is_sound(written.tree, @outermost(), id, folder, @tree)
  prove @is_tagged() and @has_whole_files()
  prove every address: Address { not @is_spare(address) } by {
    if @store.tags.get(address) is some(tag) {
      prove written.is_spare(address) == fresh.has(address)
      cases fresh.has(address)
    }
  }

  proof trade_keeps_backlog(written, permitted, [], self)
  @is_changing = false
}
