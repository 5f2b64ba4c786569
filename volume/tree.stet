// The files and folders of a mounted volume, in memory.

part tree_terms, proofs/tree

import ../devices { Device, DeviceSet }
import ../disk/allocator { Address }
import ../disk/entry { Body, Entry, FileState, is_valid_name, slots_per_block }
import ../errors { Refusal }

pub const root: u64 = 0

// A slot in a folder's directory.
pub data Place { folder: u64, position: Size }

// The devices that a file or a folder may use, and those that a rule inside it can choose from.
// They differ only until the first rule, since it takes a rule to reach a reserved device.
pub data Access { permitted: DeviceSet, nameable: DeviceSet }

pub data Node {
  entry: Entry,
  place: Place?,  // The root is in no folder.

  // What the standings and the rules from the root down to here leave. It's brought up to date when
  // one of those changes or something moves, so that allocating never looks at the folders above.
  permitted: DeviceSet,
  nameable: DeviceSet,

  blocks: List<Address> = [],
  children: Map<Text, u64> = Map(),
  vacant: List<Size> = [],  // The positions of the directory's blank slots.
}

pub fn Node.access(self) -> Access { Access { permitted: @permitted, nameable: @nameable } }

// The access that a file or a folder has, in a folder that has `outer`.
pub fn narrow(outer: Access, body: Body) -> Access {
  claim if body is :folder(some(rule)) {
    result.nameable == result.permitted and every device: Device {
      result.permitted.has(device) == (outer.nameable.has(device) and rule.has(device))
    }
  } else {
    result == outer
  }

  :folder(some(rule)) = body else return outer
  named = outer.nameable.intersection(rule)
  Access { permitted: named, nameable: named }
}

// The slot that the folder's next entry will take. It's past the last block if they're all full.
pub fn Node.next_position(self) -> Size { @vacant.last() else (@blocks.size * slots_per_block) }

pub fn Node.add_directory_block(edit self, address: Address) {
  first = @blocks.size * slots_per_block
  for position in reverse first..first + slots_per_block { @vacant.push(position) }
  @blocks.push(address)
}

// Puts fresh blocks in from `first` on, and keeps `count` in all. Returns the blocks that it drops.
pub fn Node.splice_blocks(edit self, first: Size, fresh: [Address], count: Size) -> List<Address> {
  proved require first <= @blocks.size
  spec end = min(first + fresh.size, old @blocks.size)
  spec spliced = (old @blocks)[..first] + fresh + (old @blocks)[end..]

  claim count <= spliced.size and @blocks == spliced[..count]
  claim result == (old @blocks)[first..end] + spliced[count..]
  claim every index, address in old @blocks { @blocks.get(index) == address or result.has(address) }
  claim every at, address in fresh { @blocks.get(first + at) == address or result.has(address) }

  var stale = List<Address>()
  for at, address in fresh {
    invariant @blocks
      == (old @blocks)[..first] + fresh[..at] + (old @blocks)[min(first + at, end)..]
    invariant stale == (old @blocks)[first..min(first + at, end)]

    if first + at < @blocks.size {
      stale.push(replace(edit @blocks[first + at], address))
    } else {
      @blocks.push(address)
    }
  }

  stale.append(@blocks.split_off(count))
  stale
}

pub data Tree {
  nodes: Map<u64, Node> = Map(),

  // The next id, and the lowest version that a change may give a file. Neither may repeat one that
  // an earlier mount gave out, even if the tree shows no sign of it, since an older image of a disk
  // may still have the blocks of a removed file or a lost draft. So each mount skips past every id
  // in the tree, and on to a range that's its own.
  next_serial: u64 = root + 1,

  // Each node is deeper than its folder, which is how a proof knows that no folder is in itself.
  depths: ProofOnly<SpecMap<u64, Depth>> = proof_only(SpecMap<u64, Depth>()),
}

pub fn Tree.skip_serials_below(edit self, floor: u64) { @next_serial = max(@next_serial, floor) }

pub fn Tree.take_id(edit self) -> u64 {
  id = @next_serial
  @next_serial += 1
  id
}

// Versions only have to differ within a file, so this takes no serial.
pub fn Tree.next_version(self, id: u64) -> u64 { max(@file(id).version + 1, @next_serial) }

pub fn Tree.find(self, path: Str) -> u64 {
  if not path.starts_with("/") { fail Refusal.bad_path }

  var id = root
  for name in path.split('/') {
    if name.is_empty() { continue }
    if not is_valid_name(name) { fail Refusal.bad_path }
    id = @folder(id).children.get(name) else fail Refusal.not_found
  }

  id
}

// Returns the folder that the path's last name is in, or would be in, and that name.
pub fn Tree.find_parent(self, path: Str) -> (u64, Str) {
  from path

  if not path.starts_with("/") { fail Refusal.bad_path }

  var end = path.size
  while end > 0 and path[end - 1] == '/' { end -= 1 }
  slash = path[..end].find_last('/') else fail Refusal.is_root
  name = path[slash + 1..end]
  if not is_valid_name(name) { fail Refusal.bad_path }

  id = @find(path[..slash + 1])
  _ = @folder(id)
  (id, name)
}

pub fn Tree.folder(self, id: u64) -> read Node {
  if @nodes[id].entry.body is not :folder(_) { fail Refusal.not_a_folder }
  @nodes[id]
}

pub fn Tree.file(self, id: u64) -> FileState {
  :file(state) = @nodes[id].entry.body else fail Refusal.not_a_file
  state
}

pub fn Tree.place_of(self, id: u64) -> Place { @nodes[id].place else panic("it isn't the root") }

// Whether a node is this ancestor, or is somewhere below it.
pub fn Tree.is_within(self, id: u64, ancestor: u64) -> Bool {
  claim if @is_linked() { result == @lies_within(id, ancestor) }

  var next = id
  while next != ancestor {
    invariant if @is_linked() { @lies_within(next, ancestor) == @lies_within(id, ancestor) }

    place = @nodes[next].place else return false
    next = place.folder
  }

  true
}

// A file or an empty folder that's at or below a node.
pub fn Tree.leaf_below(self, start: u64) -> u64 {
  proved require @is_linked() and @nodes.has(start)
  claim @nodes.get(result) is some(leaf) and leaf.children.is_empty()
  claim every top: u64 {
    if @lies_within(start, top) { @lies_within(result, top) }
  }

  var id = start
  while not @nodes[id].children.is_empty() {
    invariant @nodes.has(id)
    invariant every top: u64 {
      if @lies_within(start, top) { @lies_within(id, top) }
    }

    id = @nodes[id].children.value_at(0)
  }

  id
}

// Works out the access at and below a node, if the node itself had this. The result has only the
// nodes that would change.
pub fn Tree.plan(self, id: u64, access: Access) -> List<(u64, Access)> {
  proved require @is_linked() and @nodes.has(id)
  claim if succeeds { @is_plan(result, id, access) }

  var plan = List<(u64, Access)>(), unvisited: List<(u64, Access)> = [(id, access)]
  while unvisited.pop() is some((next, narrowed)) {
    invariant every step in plan {
      @is_step(step, id, access) and not step.1.permitted.is_empty()
    }

    invariant every step in unvisited {
      @is_step(step, id, access) and @depth(step.0) >= @depth(id)
    }

    invariant @is_covered(id, plan, id, access) or unvisited.has((id, access))
    invariant every step in plan {
      every _, child in @nodes[step.0].children {
        @is_covered(child, plan, id, access)
          or unvisited.has((child, @would_have(child, id, access)))
      }
    }

    if narrowed.permitted.is_empty() { fail Refusal.no_device_left }
    if narrowed == @nodes[next].access() { continue }

    plan.push((next, narrowed))
    children = @nodes[next].children
    spec waiting = unvisited
    for _, child in children {
      // The prover can find this one, but slowly.
      invariant every step in unvisited {
        @is_step(step, id, access) and @depth(step.0) >= @depth(id)
      }

      invariant every step in waiting { unvisited.has(step) }
      invariant every name, done in children {
        _rest.has(name) or unvisited.has((done, @would_have(done, id, access)))
      }

      unvisited.push((child, narrow(narrowed, @nodes[child].entry.body)))
    }
  }

  plan
}

// Puts a node in a folder's next slot.
pub fn Tree.link(edit self, id: u64, folder: u64) {
  position = @nodes[folder].vacant.pop() else panic("the entry has been written to a vacant slot")
  name = copy @nodes[id].entry.name
  @nodes[folder].children.put(name, id)
  @nodes[id].place = Place { folder, position }
}

// Takes a node out of its folder.
pub fn Tree.unlink(edit self, id: u64) {
  place = @place_of(id)
  name = copy @nodes[id].entry.name
  edit folder = @nodes[place.folder]
  folder.children.swap_remove(name)
  folder.vacant.push(place.position)
}

// Moves a node to a folder's next slot, with a new entry.
pub fn Tree.relink(edit self, id: u64, take changed: Entry, folder: u64) {
  proved require @is_linked() and @nodes.has(id) and changed.body == @nodes[id].entry.body
  proved require @nodes.get(folder) is some(target) and not target.children.has(changed.name)
  proved require not @lies_within(folder, id)
  claim @is_linked()
  claim (old self).moves(id, folder, changed.name, self)

  spec name = changed.name
  @unlink(id)
  @nodes[id].entry = changed
  @link(id, folder)
  @depths = proof_only((old self).depths_after_move(id, folder, (old @nodes).keys()))
  proof move_is_linked(old self, id, folder, name, self)
}
