// What it means for a tree to be sound, and the other terms that the volume's claims use.

part of tree

// A folder's own rule, if it has one.
pub spec fn Node.rule(self) -> DeviceSet? {
  if @entry.body is :folder(rule) { rule } else { none }
}

pub spec fn Node.file_size(self) -> Size {
  if @entry.body is :file(file) { file.size } else { 0 }
}

pub spec data Depth { value: Int }

pub spec fn Tree.depth(self, id: u64) -> Int {
  claim result >= 0

  if @depths.get(id) is some(depth) { max(depth.value, 0) } else { 0 }
}

pub spec fn Tree.is_sound(self, outermost: Access) -> Bool {
  @is_linked() and @follows_rules(outermost)
}

// Whether the nodes make one tree. Each but the root is in a folder that lists it, under its name,
// and a folder lists nothing else.
pub spec fn Tree.is_linked(self) -> Bool {
  opaque

  @nodes.get(root) is some(top)
    and top.place is none
    and every id, node in @nodes { id < @next_serial and (id == root or @is_listed(id, node)) }
    and every id, node in @nodes {
      every name, child in node.children { @is_called(child, name, id) }
    }
}

spec fn Tree.is_called(self, id: u64, name: Text, folder: u64) -> Bool {
  @nodes.get(id) is some(node)
    and node.entry.name == name
    and node.place is some(place)
    and place.folder == folder
}

spec fn Tree.is_listed(self, id: u64, node: Node) -> Bool {
  node.place is some(place)
    and @nodes.get(place.folder) is some(folder)
    and folder.children.get(node.entry.name) == id
    and @depth(place.folder) < @depth(id)
}

// Whether each node's devices are what its own rule leaves of its folder's, and are never none.
pub spec fn Tree.follows_rules(self, outermost: Access) -> Bool {
  opaque

  every _, node in @nodes {
    node.access() == narrow(@around(node.place, outermost), node.entry.body)
      and not node.permitted.is_empty()
  }
}

// The access of the folder that a place is in. Around the root, it's the `outermost`.
pub spec fn Tree.around(self, place: Place?, outermost: Access) -> Access {
  if place is some(inside) and @nodes.get(inside.folder) is some(folder) {
    folder.access()
  } else {
    outermost
  }
}

// Whether a device is named by every rule from a node up to the root. This is what the rules mean,
// and it takes no notice of the devices on record.
pub spec fn Tree.rules_allow(self, id: u64, device: Device) -> Bool {
  decreases @depth(id)

  node = @nodes.get(id) else return false
  if node.rule() is some(rule) and not rule.has(device) { return false }
  if @folder_above(id) is some(folder) { @rules_allow(folder, device) } else { id == root }
}

// Whether a node has a rule, its own or one above it.
pub spec fn Tree.is_ruled(self, id: u64) -> Bool {
  decreases @depth(id)

  node = @nodes.get(id) else return false
  node.rule() is not none or (@folder_above(id) is some(folder) and @is_ruled(folder))
}

// Where the block at an index of a file or a directory lies.
pub spec fn Tree.block(self, id: u64, index: Int) -> Address? {
  if @nodes.get(id) is some(node) and 0 <= index < node.blocks.size {
    node.blocks[index]
  } else {
    none
  }
}

pub spec fn Tree.file_count(self) -> Int {
  @nodes.values().count(node => node.entry.body is :file(_))
}

pub spec fn Tree.folder_count(self) -> Int {
  @nodes.values().count(node => node.entry.body is :folder(_))
}

pub spec fn Tree.block_count(self) -> Int { @nodes.values().sum(node => node.blocks.size) }

// Whether a node is `top`, or is somewhere below it.
pub spec fn Tree.lies_within(self, id: u64, top: u64) -> Bool {
  decreases @depth(id)

  id == top or (@folder_above(id) is some(folder) and @lies_within(folder, top))
}

// The folder that a node is in. In a linked tree, the test of its depth always passes.
pub spec fn Tree.folder_above(self, id: u64) -> u64? {
  if @nodes.get(id) is some(node)
      and node.place is some(place)
      and @depth(place.folder) < @depth(id) {
    place.folder
  } else {
    none
  }
}

// Whether every node but this one has the same rule and the same place in `after`.
pub spec fn Tree.keeps_other_rules(self, id: u64, after: Tree) -> Bool {
  every other, was in @nodes {
    after.nodes.get(other) is some(node)
      and (other == id or (node.rule() == was.rule() and node.place == was.place))
  }
}

// Whether every node has the same entry, place and blocks in `after`, whatever it's now permitted.
pub spec fn Tree.keeps_everything(self, after: Tree) -> Bool {
  every id, was in @nodes {
    after.nodes.get(id) is some(node)
      and node.entry == was.entry
      and node.place == was.place
      and node.blocks == was.blocks
  }
}

// Whether `after` lacks just the nodes at and below `top`, and has all the others as they were.
pub spec fn Tree.removes(self, top: u64, after: Tree) -> Bool {
  @includes(after) and every id, _ in @nodes { after.nodes.has(id) != @lies_within(id, top) }
}

// Whether each node in `after` is in this tree, with the same entry, place, blocks and devices.
pub spec fn Tree.includes(self, after: Tree) -> Bool {
  identical(after.depths, @depths) and every id, node in after.nodes {
    @nodes.get(id) is some(was)
      and node.entry == was.entry
      and node.place == was.place
      and node.blocks == was.blocks
      and node.permitted == was.permitted
  }
}

// Whether `after` differs only in where its misplaced blocks lie.
pub spec fn Tree.relocates(self, after: Tree) -> Bool {
  every id, was in @nodes {
    after.nodes.get(id) is some(node)
      and node.entry == was.entry
      and node.blocks.size == was.blocks.size
      and every index, address in was.blocks {
        node.blocks[index] == address
          or (not was.permitted.has(address.device)
            and was.permitted.has(node.blocks[index].device))
      }
  }
}
