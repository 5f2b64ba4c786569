// Changing a rule or moving a folder, and relocating the blocks that then break a rule.

part of homefs

// How many blocks are copied at a time. It bounds the memory used, and the work that a crash loses.
const batch_size = 256

// The number is how many blocks are still on a device that's forbidden to them. It's `stalled` if
// the devices that they may go to are all full, until space is freed or more are permitted.
pub type Progress = done | pending(Size) | stalled(Size)

// Gives a folder a new rule, or with none, just that of the folder around it. The rule binds every
// write from now on. Blocks that already break it stay readable until `relocate` moves them.
pub fn Volume.set_rule(edit self, path: Str, rule: DeviceSet?) -> Progress
    fails DeviceFailure | Refusal uses Devices {
  // A folder's rule is in the folder around it, and the root's is on device 0.
  claim before Devices.write(device, _, _) {
    (old self).permits_holder(path, device)
      or (device == 0 and (old @tree).find(path) returns id and id == root)
  }

  claim if succeeds { (result == :done) == @is_all_home() }

  // The rule names no number that a device could still be given.
  claim if succeeds { Volume.check_devices(_, rule) returned _ }

  // It changes this folder's rule, and no other.
  claim if succeeds {
    (old @tree).find(path) returns id
      and @tree.nodes.get(id) is some(node)
      and node.rule() == rule
      and (old @tree).keeps_other_rules(id, @tree)
  }

  @check_latest()
  id = @find(path)
  changed = Entry { ..@tree.folder(id).entry, body: :folder(rule) }
  @check_devices(rule)
  place = @tree.nodes[id].place
  outer = if place is some(inside) { @tree.nodes[inside.folder].access() } else { @outermost() }
  plan = @tree.plan(id, narrow(outer, changed.body))
  if place is some(inside) { @check_room(inside) }

  @is_changing = true
  if place is some(inside) {
    @write_entry(inside, changed)
  } else {
    journal.fill(@store.disks, @devices, root_slot, changed.encode())
  }

  spec access = narrow(outer, changed.body)
  spec written = self
  @tree.nodes[id].entry = changed
  proof same_blocks_are_accounted_for(written, self)
  proof tree.same_links_are_linked(old @tree, @tree)
  spec unadopted = @tree
  @adopt(plan)
  proof if place is some(inside) { tree.inner_is_deeper(old @tree, inside.folder, id) }
  proof tree.adoption_follows_rules(
    old @tree,
    @outermost(),
    plan,
    id,
    access,
    unadopted,
    @tree,
    @outermost(),
  )
  @is_changing = false
  @progress()
}

// Moves or renames a file or a folder, to a path that isn't taken. A folder keeps its own rule, and
// trades those above its old place for those above the new. The old name is wiped at once, and
// blocks that now break a rule wait for `relocate`.
pub fn Volume.move(edit self, from_path: Str, to_path: Str) -> Progress
    fails DeviceFailure | Refusal uses Devices {
  claim before Devices.write(device, _, _) { (old self).permits_parent(to_path, device) }

  claim if succeeds { (result == :done) == @is_all_home() }

  // What moves keeps its own rule and comes under the new folder, and nothing else changes places.
  claim if succeeds {
    (old @tree).find(from_path) returns id
      and (old @tree).find_parent(to_path) returns target
      and @tree.folder_above(id) == target.0
      and @tree.nodes[id].rule() == (old @tree).nodes[id].rule()
      and (old @tree).keeps_other_rules(id, @tree)
  }

  @check_latest()
  id = @find(from_path)
  source = @tree.nodes[id].place else fail Refusal.is_root
  (folder, name) = @find_parent(to_path)
  if @tree.nodes[folder].children.has(name) { fail Refusal.already_exists }
  if @tree.is_within(folder, id) { fail Refusal.inside_itself }

  changed = Entry { ..@tree.nodes[id].entry, name }
  plan = @tree.plan(id, narrow(@tree.nodes[folder].access(), changed.body))
  target = if folder == source.folder { source } else { @next_place(folder) }
  @check_room(target)

  @is_changing = true
  @write_entry(target, changed, vacated: if target == source { none } else { @slot_at(source) })
  proof tree.same_shape_is_sound(old @tree, @outermost(), @tree)
  proof tree.same_shape_lies_within(old @tree, @tree, folder, id)
  spec access = narrow((old @tree).nodes[folder].access(), changed.body)
  spec written = self
  spec new_name = changed.name
  @tree.relink(id, changed, folder)
  proof move_keeps_blocks(written.tree, id, folder, new_name, @tree)
  proof same_blocks_are_accounted_for(written, self)
  spec unadopted = @tree
  @adopt(plan)
  proof tree.adoption_follows_rules(
    old @tree,
    @outermost(),
    plan,
    id,
    access,
    unadopted,
    @tree,
    @outermost(),
  )
  @is_changing = false
  @progress()
}

// Moves up to `max_blocks` of the blocks that break a rule, and wipes their old copies. It can be
// called in small steps between other calls, and carries on after a mount.
pub fn Volume.relocate(edit self, max_blocks: Size = 1 << 56) -> Progress
    fails DeviceFailure | Refusal uses Devices {
  // A block that keeps its rule stays where it is.
  claim if succeeds { (old @tree).relocates(@tree) }
  claim if succeeds { (result == :done) == @is_all_home() }

  @check_latest()

  @is_changing = true
  var allowance = max_blocks
  while allowance > 0 and @can_relocate() {
    invariant @tree.has_shape_of(old @tree) and (old @tree).relocates(@tree)
    invariant @is_accounted_for() and @has_no_spares()

    // Each share gets one batch, and then the room is shared out again, which spreads the blocks.
    free = List.filled_by(@roster.next_number(), device => @store.room(DeviceSet.of([device])))
    for share in @backlog.shares(free) {
      invariant @tree.has_shape_of(old @tree) and (old @tree).relocates(@tree)
      invariant @is_accounted_for() and @has_no_spares()

      target = DeviceSet.of([share.device])
      count = min(min(allowance, batch_size), min(share.blocks, @store.room(target)))
      if count == 0 { continue }

      @move_blocks(share.permitted, @backlog.peek(share.permitted, count), target)
      allowance -= count
    }
  }

  proof tree.same_shape_is_sound(old @tree, @outermost(), @tree)
  @is_changing = false
  @progress()
}

// How relocation stands in the whole volume.
pub fn Volume.progress(self) -> Progress fails Refusal {
  claim fails == @is_changing
  claim if succeeds { (result == :done) == @is_all_home() }

  @check_mounted()
  left = @backlog.size()
  if left == 0 { :done } else if @can_relocate() { :pending(left) } else { :stalled(left) }
}

fn Volume.can_relocate(self) -> Bool { @store.room(@backlog.destinations()) > 0 }

// Gives each node in a plan its new devices.
fn Volume.adopt(edit self, plan: [(u64, Access)]) {
  proved require @is_changing and @is_accounted_for() and @has_no_spares()
  claim (old @tree).adopts(plan, @tree)
  claim @is_accounted_for() and @has_no_spares()

  for at, (id, access) in plan {
    invariant (old @tree).adopts(plan[..at], @tree)

    spec before = self
    edit node = @tree.nodes[id]
    @backlog.remove(node.permitted, node.blocks)
    spec emptied = @backlog
    node.permitted = access.permitted
    node.nameable = access.nameable
    @backlog.add(node.permitted, id, node.blocks)
    proof new_devices_are_accounted_for(before, id, access, emptied, self)
  }
}

// Moves blocks to devices that are both permitted to them and among the `targets`. A block's tag
// goes with it, and nothing on the devices points to a block, so no other block has to change. A
// crash may leave both copies, and then the mount keeps the permitted one.
fn Volume.move_blocks(edit self, permitted: DeviceSet, strays: [Stray], targets: DeviceSet) {
  proved require @is_changing and @is_accounted_for()
  proved require every stray in strays { @is_misplaced(stray, permitted) }
  proved require every j in 0..strays.size {
    every i in 0..j { strays[i] != strays[j] }
  }

  claim if succeeds { @is_accounted_for() and @has_spares_of(old self) }
  claim if succeeds { (old @tree).relocates(@tree) }
  claim before Devices.write(device, _, _) { permitted.has(device) }
  claim @tree.has_shape_of(old @tree)

  sources = strays.map(stray => @tree.nodes[stray.owner].blocks[stray.index])
  copies = @store.duplicate(permitted.intersection(targets), sources)
  for at, stray in strays {
    invariant @tree.has_shape_of(old @tree)
    invariant every id, was in (old @tree).nodes {
      @tree.nodes.get(id) is some(node)
        and node.entry == was.entry
        and node.blocks.size == was.blocks.size
        and every index in 0..was.blocks.size {
          node.blocks[index] == was.blocks[index]
            or any k in 0..at { strays[k].owner == id and strays[k].index == index }
        }
    }

    invariant every k in 0..at { @tree.block(strays[k].owner, strays[k].index) == copies[k] }

    @tree.nodes[stray.owner].blocks[stray.index] = copies[at]
  }

  @release(permitted, sources)
  prove @is_tagged()
  proof trade_keeps_backlog(old self, permitted, sources, self)
}

// A block only stops counting as misplaced once it has been wiped.
fn Volume.release(edit self, permitted: DeviceSet, blocks: [Address]) {
  proved require @is_changing
  claim before Backlog.remove(_, _, forgotten) { Store.release(addresses: forgotten) returned _ }
  claim if succeeds { (old self).releases(permitted, blocks, self) }

  @store.release(blocks)
  @backlog.remove(permitted, blocks)
}
