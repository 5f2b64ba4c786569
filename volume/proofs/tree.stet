// Lemmas about the tree.

part of tree

// The depths once a new node has been put in a folder.
pub spec fn Tree.depths_with(self, id: u64, folder: u64) -> SpecMap<u64, Depth> {
  @depths.with_entry(id, Depth { value: @depth(folder) + 1 })
}

// The depths once `top` has moved into a folder, and taken these nodes with it if they're below it.
pub spec fn Tree.depths_after_move(self, top: u64, folder: u64, ids: [u64]) -> SpecMap<u64, Depth> {
  claim every id in ids {
    result.get(id) is some(depth)
      and depth.value == @depth(id) + if @lies_within(id, top) { @depth(folder) + 1 } else { 0 }
  }

  id = ids.last() else return SpecMap<u64, Depth>()
  value = @depth(id) + if @lies_within(id, top) { @depth(folder) + 1 } else { 0 }
  @depths_after_move(top, folder, ids[..ids.size - 1]).with_entry(id, Depth { value })
}

pub proof fn same_shape_is_linked(before: Tree, after: Tree) {
  require before.is_linked(), after.has_shape_of(before)
  claim after.is_linked()
}

pub proof fn same_shape_lies_within(before: Tree, after: Tree, id: u64, top: u64) {
  require after.has_shape_of(before)
  decreases before.depth(id)
  claim after.lies_within(id, top) == before.lies_within(id, top)

  if before.folder_above(id) is some(folder) { same_shape_lies_within(before, after, folder, top) }
}

// Whether `after` is this tree without a node, and without its name.
pub spec fn Tree.loses(self, id: u64, after: Tree) -> Bool {
  after.next_id == @next_id
    and identical(after.depths, @depths)
    and every other: u64 {
      after.nodes.has(other) == (@nodes.has(other) and other != id)
    }
    and every other, node in after.nodes {
      @nodes.get(other) is some(was)
        and node.entry == was.entry
        and node.place == was.place
        and node.permitted == was.permitted
        and every name: Text {
          node.children.get(name)
            == if was.children.get(name) == id { none } else { was.children.get(name) }
        }
    }
}

pub proof fn removal_is_linked(before: Tree, id: u64, after: Tree) {
  require before.is_linked(), before.loses(id, after)
  require before.nodes.get(id) is some(node) and node.place is not none and node.children.is_empty()
  claim after.is_linked()
}

// Whether `after` is this tree with a node in another folder, or under another name.
pub spec fn Tree.moves(self, id: u64, folder: u64, new_name: Text, after: Tree) -> Bool {
  after.next_id == @next_id
    and every other: u64 { after.nodes.has(other) == @nodes.has(other) }
    and every other, node in after.nodes {
      @nodes.get(other) is some(was)
        and node.rule() == was.rule()
        and node.permitted == was.permitted
        and after.depth(other)
          == @depth(other) + if @lies_within(other, id) { @depth(folder) + 1 } else { 0 }
        and if other == id {
          node.entry.name == new_name and node.place is some(place) and place.folder == folder
        } else {
          node.entry.name == was.entry.name and node.place == was.place
        }
        and every name: Text {
          node.children.get(name)
            == if other == folder and name == new_name {
              some(id)
            } else if was.children.get(name) == id {
              none
            } else {
              was.children.get(name)
            }
        }
    }
}

proof fn move_is_linked(before: Tree, id: u64, folder: u64, name: Text, after: Tree) {
  require before.is_linked(), before.moves(id, folder, name, after)
  require before.nodes.has(id), id != root, not before.lies_within(folder, id)
  require before.nodes.get(folder) is some(target) and not target.children.has(name)
  claim after.is_linked()
}
