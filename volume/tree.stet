// The files and folders of a mounted volume, in memory.

part proofs/tree

import ../devices { Device, DeviceSet }
import ../disk/allocator { Address }
import ../disk/entry { Body, Entry, FileState, is_valid_name, slots_per_block }
import ../errors { Refusal }

pub const root: u64 = 0

// A slot in a folder's directory.
pub data Place { folder: u64, position: Size }

pub data Node {
  entry: Entry,
  place: Place?,  // The root is in no folder.

  // The devices that every rule from the root down to here names. It's brought up to date when a
  // rule changes or something moves, so that allocating never has to look at the folders above.
  permitted: DeviceSet,

  blocks: List<Address> = [],
  children: Map<Text, u64> = Map(),
  vacant: List<Size> = [],  // The positions of the directory's blank slots.
}

// What's permitted to a file or a folder, in a folder that's permitted `outer`.
pub fn narrow(outer: DeviceSet, body: Body) -> DeviceSet {
  claim every device: Device {
    result.has(device)
      == (outer.has(device) and if body is :folder(some(rule)) { rule.has(device) } else { true })
  }

  if body is :folder(some(rule)) { outer.intersection(rule) } else { outer }
}

// A folder's own rule, if it has one.
pub spec fn Node.rule(self) -> DeviceSet? {
  if @entry.body is :folder(rule) { rule } else { none }
}

pub spec fn Node.file_size(self) -> Size {
  if @entry.body is :file(file) { file.size } else { 0 }
}

// The slot that the folder's next entry will take. It's past the last block if they're all full.
pub fn Node.next_position(self) -> Size { @vacant.last() else (@blocks.size * slots_per_block) }

pub fn Node.add_directory_block(edit self, address: Address) {
  first = @blocks.size * slots_per_block
  for position in reverse first..first + slots_per_block { @vacant.push(position) }
  @blocks.push(address)
}

// Puts fresh blocks in from `first` on, and keeps `count` in all. Returns the blocks that it drops.
pub fn Node.splice_blocks(edit self, first: Size, fresh: [Address], count: Size) -> List<Address> {
  proved require first <= @blocks.size
  spec end = min(first + fresh.size, old @blocks.size)
  spec spliced = (old @blocks)[..first] + fresh + (old @blocks)[end..]

  claim count <= spliced.size and @blocks == spliced[..count]
  claim result == (old @blocks)[first..end] + spliced[count..]
  claim every index, address in old @blocks { @blocks.get(index) == address or result.has(address) }
  claim every at, address in fresh { @blocks.get(first + at) == address or result.has(address) }

  var stale = List<Address>()
  for at, address in fresh {
    invariant @blocks
      == (old @blocks)[..first] + fresh[..at] + (old @blocks)[min(first + at, end)..]
    invariant stale == (old @blocks)[first..min(first + at, end)]

    if first + at < @blocks.size {
      stale.push(replace(edit @blocks[first + at], address))
    } else {
      @blocks.push(address)
    }
  }

  stale.append(@blocks.split_off(count))
  stale
}

pub data Tree {
  nodes: Map<u64, Node> = Map(),
  next_id: u64 = root + 1,

  // Each node is deeper than its folder, which is how a proof knows that no folder is in itself.
  depths: ProofOnly<SpecMap<u64, Depth>> = proof_only(SpecMap<u64, Depth>()),
}

pub spec data Depth { value: Int }

pub spec fn Tree.depth(self, id: u64) -> Int {
  claim result >= 0

  if @depths.get(id) is some(depth) { max(depth.value, 0) } else { 0 }
}

pub spec fn Tree.is_sound(self, devices: DeviceSet) -> Bool {
  @is_linked() and @follows_rules(devices)
}

// Whether the nodes make one tree. Each but the root is in a folder that lists it, under its name,
// and a folder lists nothing else.
pub spec fn Tree.is_linked(self) -> Bool {
  opaque

  @nodes.get(root) is some(top)
    and top.place is none
    and every id, node in @nodes { id < @next_id and (id == root or @is_listed(id, node)) }
    and every id, node in @nodes {
      every name, child in node.children { @is_called(child, name, id) }
    }
}

spec fn Tree.is_called(self, id: u64, name: Text, folder: u64) -> Bool {
  @nodes.get(id) is some(node)
    and node.entry.name == name
    and node.place is some(place)
    and place.folder == folder
}

spec fn Tree.is_listed(self, id: u64, node: Node) -> Bool {
  node.place is some(place)
    and @nodes.get(place.folder) is some(folder)
    and folder.children.get(node.entry.name) == id
    and @depth(place.folder) < @depth(id)
}

// Whether each node's devices are what its own rule leaves of its folder's, and are never none.
pub spec fn Tree.follows_rules(self, devices: DeviceSet) -> Bool {
  opaque

  every _, node in @nodes {
    node.permitted == narrow(@around(node.place, devices), node.entry.body)
      and not node.permitted.is_empty()
  }
}

// What's permitted to the folder that a place is in. Around the root, it's all of the devices.
pub spec fn Tree.around(self, place: Place?, devices: DeviceSet) -> DeviceSet {
  if place is some(inside) and @nodes.get(inside.folder) is some(folder) {
    folder.permitted
  } else {
    devices
  }
}

// Whether a device is named by every rule from a node up to the root. This is what the rules mean,
// and it takes no notice of the devices on record.
pub spec fn Tree.rules_allow(self, id: u64, device: Device) -> Bool {
  decreases @depth(id)

  node = @nodes.get(id) else return false
  if node.rule() is some(rule) and not rule.has(device) { return false }
  if @folder_above(id) is some(folder) { @rules_allow(folder, device) } else { id == root }
}

// What a node would be permitted, if `top` were permitted these devices.
pub spec fn Tree.would_permit(self, id: u64, top: u64, permitted: DeviceSet) -> DeviceSet {
  decreases @depth(id)

  if id == top { return permitted }
  node = @nodes.get(id) else return DeviceSet {}
  folder = @folder_above(id) else return node.permitted
  narrow(@would_permit(folder, top, permitted), node.entry.body)
}

// Whether two trees have the same nodes, with the same names and in the same places.
pub spec fn Tree.has_links_of(self, other: Tree) -> Bool {
  @next_id == other.next_id
    and identical(@depths, other.depths)
    and every id: u64 { @nodes.has(id) == other.nodes.has(id) }
    and every id, node in @nodes {
      other.nodes.get(id) is some(same)
        and node.entry.name == same.entry.name
        and node.place == same.place
        and identical(node.children, same.children)
    }
}

// Whether two trees differ only in their blocks, their slots and the state of their files.
pub spec fn Tree.has_shape_of(self, other: Tree) -> Bool {
  @has_links_of(other) and every id, node in @nodes {
    other.nodes.get(id) is some(same)
      and node.rule() == same.rule()
      and node.permitted == same.permitted
  }
}

// Whether every node but this one has the same rule and the same place in `after`.
pub spec fn Tree.keeps_other_rules(self, id: u64, after: Tree) -> Bool {
  every other, was in @nodes {
    after.nodes.get(other) is some(node)
      and (other == id or (node.rule() == was.rule() and node.place == was.place))
  }
}

// Where the block at an index of a file or a directory lies.
pub spec fn Tree.block(self, id: u64, index: Int) -> Address? {
  if @nodes.get(id) is some(node) and 0 <= index < node.blocks.size {
    node.blocks[index]
  } else {
    none
  }
}

// Whether a node is `top`, or is somewhere below it.
pub spec fn Tree.lies_within(self, id: u64, top: u64) -> Bool {
  decreases @depth(id)

  id == top or (@folder_above(id) is some(folder) and @lies_within(folder, top))
}

// The folder that a node is in. In a linked tree, the test of its depth always passes.
pub spec fn Tree.folder_above(self, id: u64) -> u64? {
  if @nodes.get(id) is some(node)
      and node.place is some(place)
      and @depth(place.folder) < @depth(id) {
    place.folder
  } else {
    none
  }
}

pub fn Tree.find(self, path: Str) -> u64 {
  if not path.starts_with("/") { fail Refusal.bad_path }

  var id = root
  for name in path.split('/') {
    if name.is_empty() { continue }
    if not is_valid_name(name) { fail Refusal.bad_path }
    id = @folder(id).children.get(name) else fail Refusal.not_found
  }

  id
}

// Returns the folder that the path's last name is in, or would be in, and that name.
pub fn Tree.find_parent(self, path: Str) -> (u64, Str) {
  from path

  if not path.starts_with("/") { fail Refusal.bad_path }

  var end = path.size
  while end > 0 and path[end - 1] == '/' { end -= 1 }
  slash = path[..end].find_last('/') else fail Refusal.is_root
  name = path[slash + 1..end]
  if not is_valid_name(name) { fail Refusal.bad_path }

  id = @find(path[..slash + 1])
  _ = @folder(id)
  (id, name)
}

pub fn Tree.folder(self, id: u64) -> read Node {
  if @nodes[id].entry.body is not :folder(_) { fail Refusal.not_a_folder }
  @nodes[id]
}

pub fn Tree.file(self, id: u64) -> FileState {
  :file(state) = @nodes[id].entry.body else fail Refusal.not_a_file
  state
}

pub fn Tree.place_of(self, id: u64) -> Place { @nodes[id].place else panic("it isn't the root") }

// Whether a node is this ancestor, or is somewhere below it.
pub fn Tree.is_within(self, id: u64, ancestor: u64) -> Bool {
  claim if @is_linked() { result == @lies_within(id, ancestor) }

  var next = id
  while next != ancestor {
    invariant if @is_linked() { @lies_within(next, ancestor) == @lies_within(id, ancestor) }

    place = @nodes[next].place else return false
    next = place.folder
  }

  true
}

// Works out what would be permitted at and below a node, if the node itself were permitted these
// devices. The result has only the nodes that would change.
pub fn Tree.plan(self, id: u64, permitted: DeviceSet) -> List<(u64, DeviceSet)> {
  proved require @is_linked() and @nodes.has(id)
  claim if succeeds { @is_plan(result, id, permitted) }

  var plan = List<(u64, DeviceSet)>(), unvisited: List<(u64, DeviceSet)> = [(id, permitted)]
  while unvisited.pop() is some((next, narrowed)) {
    invariant every step in plan { @is_step(step, id, permitted) and not step.1.is_empty() }
    invariant every step in unvisited {
      @is_step(step, id, permitted) and @depth(step.0) >= @depth(id)
    }

    invariant @is_covered(id, plan, id, permitted) or unvisited.has((id, permitted))
    invariant every step in plan {
      every _, child in @nodes[step.0].children {
        @is_covered(child, plan, id, permitted)
          or unvisited.has((child, @would_permit(child, id, permitted)))
      }
    }

    if narrowed.is_empty() { fail Refusal.no_device_left }
    if narrowed == @nodes[next].permitted { continue }

    plan.push((next, narrowed))
    children = @nodes[next].children
    spec waiting = unvisited
    for _, child in children {
      invariant every step in waiting { unvisited.has(step) }
      invariant every name, done in children {
        _rest.has(name) or unvisited.has((done, @would_permit(done, id, permitted)))
      }

      unvisited.push((child, narrow(narrowed, @nodes[child].entry.body)))
    }
  }

  plan
}

// Whether these steps give `top` its new devices, and leave out no node below it that they change.
pub spec fn Tree.is_plan(self, plan: [(u64, DeviceSet)], top: u64, permitted: DeviceSet) -> Bool {
  every step in plan { @is_step(step, top, permitted) and not step.1.is_empty() }
    and @is_covered(top, plan, top, permitted)
    and every step in plan {
      every _, child in @nodes[step.0].children { @is_covered(child, plan, top, permitted) }
    }
}

spec fn Tree.is_step(self, step: (u64, DeviceSet), top: u64, permitted: DeviceSet) -> Bool {
  @nodes.has(step.0) and step.1 == @would_permit(step.0, top, permitted)
}

// Whether a node is in a plan, or has no need to be.
spec fn Tree.is_covered(
  self,
  id: u64,
  plan: [(u64, DeviceSet)],
  top: u64,
  permitted: DeviceSet,
) -> Bool {
  wanted = @would_permit(id, top, permitted)
  plan.has((id, wanted)) or (@nodes.get(id) is some(node) and node.permitted == wanted)
}

// Puts a node in a folder's next slot.
pub fn Tree.link(edit self, id: u64, folder: u64) {
  position = @nodes[folder].vacant.pop() else panic("the entry has been written to a vacant slot")
  name = copy @nodes[id].entry.name
  @nodes[folder].children.put(name, id)
  @nodes[id].place = Place { folder, position }
}

// Takes a node out of its folder.
pub fn Tree.unlink(edit self, id: u64) {
  place = @place_of(id)
  name = copy @nodes[id].entry.name
  edit folder = @nodes[place.folder]
  folder.children.swap_remove(name)
  folder.vacant.push(place.position)
}

// Moves a node to a folder's next slot, with a new entry.
pub fn Tree.relink(edit self, id: u64, take changed: Entry, folder: u64) {
  proved require @is_linked() and @nodes.has(id) and changed.body == @nodes[id].entry.body
  proved require @nodes.get(folder) is some(target) and not target.children.has(changed.name)
  proved require not @lies_within(folder, id)
  claim @is_linked()
  claim (old self).moves(id, folder, changed.name, self)

  spec name = changed.name
  @unlink(id)
  @nodes[id].entry = changed
  @link(id, folder)
  @depths = proof_only((old self).depths_after_move(id, folder, (old @nodes).keys()))
  proof move_is_linked(old self, id, folder, name, self)
}

// Whether `after` differs only in where its misplaced blocks lie.
pub spec fn Tree.relocates(self, after: Tree) -> Bool {
  every id, was in @nodes {
    after.nodes.get(id) is some(node)
      and node.entry == was.entry
      and node.blocks.size == was.blocks.size
      and every index, address in was.blocks {
        node.blocks[index] == address
          or (not was.permitted.has(address.device)
            and was.permitted.has(node.blocks[index].device))
      }
  }
}
