// Lemmas which show that each kind of change keeps the tree sound.

part of tree

// The depths once a new node has been put in a folder.
pub spec fn Tree.depths_with(self, id: u64, folder: u64) -> SpecMap<u64, Depth> {
  @depths.with_entry(id, Depth { value: @depth(folder) + 1 })
}

// The depths once `top` has moved into a folder, and taken these nodes with it if they're below it.
pub spec fn Tree.depths_after_move(self, top: u64, folder: u64, ids: [u64]) -> SpecMap<u64, Depth> {
  claim every id in ids {
    result.get(id) is some(depth)
      and depth.value == @depth(id) + if @lies_within(id, top) { @depth(folder) + 1 } else { 0 }
  }

  id = ids.last() else return SpecMap<u64, Depth>()
  value = @depth(id) + if @lies_within(id, top) { @depth(folder) + 1 } else { 0 }
  @depths_after_move(top, folder, ids[..ids.size - 1]).with_entry(id, Depth { value })
}

// Whether two trees have the same nodes, with the same names and in the same places.
pub spec fn Tree.has_links_of(self, other: Tree) -> Bool {
  @next_serial >= other.next_serial
    and identical(@depths, other.depths)
    and every id: u64 { @nodes.has(id) == other.nodes.has(id) }
    and every id, node in @nodes {
      other.nodes.get(id) is some(same)
        and node.entry.name == same.entry.name
        and node.place == same.place
        and identical(node.children, same.children)
    }
}

// Whether two trees differ only in their blocks, their slots and the state of their files.
pub spec fn Tree.has_shape_of(self, other: Tree) -> Bool {
  @has_links_of(other) and every id, node in @nodes {
    other.nodes.get(id) is some(same)
      and node.rule() == same.rule()
      and node.permitted == same.permitted
      and node.nameable == same.nameable
  }
}

pub proof fn same_links_are_linked(before: Tree, after: Tree) {
  require before.is_linked(), after.has_links_of(before)
  claim after.is_linked()
}

pub proof fn same_shape_is_sound(before: Tree, outermost: Access, after: Tree) {
  require before.is_sound(outermost), after.has_shape_of(before)
  claim after.is_sound(outermost)

  same_links_are_linked(before, after)
}

pub proof fn same_shape_lies_within(before: Tree, after: Tree, id: u64, top: u64) {
  require after.has_shape_of(before)
  decreases before.depth(id)
  claim after.lies_within(id, top) == before.lies_within(id, top)

  if before.folder_above(id) is some(folder) { same_shape_lies_within(before, after, folder, top) }
}

// Whether `after` is this tree with a new node in a folder, under a name that was free.
pub spec fn Tree.gains(self, id: u64, folder: u64, after: Tree) -> Bool {
  after.nodes.get(id) is some(new)
    and @nodes.get(folder) is some(outer)
    and not @nodes.has(id)
    and not outer.children.has(new.entry.name)
    and new.place is some(place)
    and place.folder == folder
    and new.children.is_empty()
    and new.access() == narrow(outer.access(), new.entry.body)
    and not new.permitted.is_empty()
    and after.next_serial >= max(@next_serial, id + 1)
    and identical(after.depths, @depths_with(id, folder))
    and every other: u64 { after.nodes.has(other) == (@nodes.has(other) or other == id) }
    and every other, was in @nodes {
      after.nodes.get(other) is some(node)
        and node.entry.name == was.entry.name
        and node.rule() == was.rule()
        and node.place == was.place
        and node.permitted == was.permitted
        and node.nameable == was.nameable
        and (other == folder or identical(node.children, was.children))
    }
    and after.nodes[folder].children.get(new.entry.name) == id
    and every name: Text {
      name == new.entry.name or after.nodes[folder].children.get(name) == outer.children.get(name)
    }
}

pub proof fn addition_is_sound(before: Tree, outermost: Access, id: u64, folder: u64, after: Tree) {
  require before.is_sound(outermost), before.gains(id, folder, after)
  claim after.is_sound(outermost)

  prove every other, node in after.nodes { other == root or after.is_listed(other, node) } by {
    if other != id and before.nodes[other].place is some(place) {
      prove before.nodes.has(place.folder)
    }
  }

  prove every other, node in after.nodes {
    every name, child in node.children { after.is_called(child, name, other) }
  } by {
    if other != id and child != id {
      prove before.nodes.get(other) is some(was) and was.children.get(name) == child
      prove before.is_called(child, name, other)
    }
  }

  prove every other, node in after.nodes {
    node.access() == narrow(after.around(node.place, outermost), node.entry.body)
      and not node.permitted.is_empty()
  } by {
    if other != id and before.nodes[other].place is some(place) {
      prove before.nodes.has(place.folder)
    }
  }
}

// Whether `after` is this tree without a node, and without its name.
pub spec fn Tree.loses(self, id: u64, after: Tree) -> Bool {
  @nodes.get(id) is some(gone)
    and gone.place is some(place)
    and gone.children.is_empty()
    and after.next_serial == @next_serial
    and identical(after.depths, @depths)
    and every other: u64 {
      after.nodes.has(other) == (@nodes.has(other) and other != id)
    }
    and every other, node in after.nodes {
      @nodes.get(other) is some(was)
        and node.entry == was.entry
        and node.blocks == was.blocks
        and node.place == was.place
        and node.permitted == was.permitted
        and node.nameable == was.nameable
        and if other == place.folder {
          not node.children.has(gone.entry.name) and every name: Text {
            name == gone.entry.name or node.children.get(name) == was.children.get(name)
          }
        } else {
          identical(node.children, was.children)
        }
    }
}

pub proof fn removal_is_sound(before: Tree, outermost: Access, id: u64, after: Tree) {
  require before.is_sound(outermost), before.loses(id, after)
  claim after.is_sound(outermost)
}

// Whatever is left in a tree still has all the folders that were above it.
pub proof fn ancestors_remain(before: Tree, after: Tree, id: u64, top: u64) {
  require after.is_linked(), before.includes(after), after.nodes.has(id)
  decreases after.depth(id)
  claim after.lies_within(id, top) == before.lies_within(id, top)
  claim if before.lies_within(id, top) { after.nodes.has(top) }

  if after.folder_above(id) is some(folder) { ancestors_remain(before, after, folder, top) }
}

// Whether `after` is this tree with a node in another folder, or under another name.
pub spec fn Tree.moves(self, id: u64, folder: u64, new_name: Text, after: Tree) -> Bool {
  after.next_serial == @next_serial
    and every other: u64 { after.nodes.has(other) == @nodes.has(other) }
    and every other, node in after.nodes {
      @nodes.get(other) is some(was)
        and node.entry.body == was.entry.body
        and node.blocks == was.blocks
        and node.permitted == was.permitted
        and node.nameable == was.nameable
        and after.depth(other)
          == @depth(other) + if @lies_within(other, id) { @depth(folder) + 1 } else { 0 }
        and if other == id {
          node.entry.name == new_name and node.place is some(place) and place.folder == folder
        } else {
          node.entry.name == was.entry.name and node.place == was.place
        }
        and every name: Text {
          node.children.get(name)
            == if other == folder and name == new_name {
              some(id)
            } else if was.children.get(name) == id {
              none
            } else {
              was.children.get(name)
            }
        }
    }
}

proof fn move_is_linked(before: Tree, id: u64, folder: u64, name: Text, after: Tree) {
  require before.is_linked(), before.moves(id, folder, name, after)
  require before.nodes.has(id), id != root, not before.lies_within(folder, id)
  require before.nodes.get(folder) is some(target) and not target.children.has(name)
  claim after.is_linked()
}

// The access that a node would have, if `top` had this.
pub spec fn Tree.would_have(self, id: u64, top: u64, access: Access) -> Access {
  decreases @depth(id)

  if id == top { return access }
  node = @nodes.get(id) else return Access { permitted: DeviceSet {}, nameable: DeviceSet {} }
  folder = @folder_above(id) else return node.access()
  narrow(@would_have(folder, top, access), node.entry.body)
}

// Whether these steps give `top` its new devices, and leave out no node below it that they change.
pub spec fn Tree.is_plan(self, plan: [(u64, Access)], top: u64, access: Access) -> Bool {
  every step in plan {
    @is_step(step, top, access) and not step.1.permitted.is_empty()
  }
    and @is_covered(top, plan, top, access)
    and every step in plan {
      every _, child in @nodes[step.0].children { @is_covered(child, plan, top, access) }
    }
}

spec fn Tree.is_step(self, step: (u64, Access), top: u64, access: Access) -> Bool {
  @nodes.has(step.0) and step.1 == @would_have(step.0, top, access)
}

// Whether a node is in a plan, or has no need to be.
spec fn Tree.is_covered(self, id: u64, plan: [(u64, Access)], top: u64, access: Access) -> Bool {
  wanted = @would_have(id, top, access)
  plan.has((id, wanted)) or (@nodes.get(id) is some(node) and node.access() == wanted)
}

// A plan only looks below the nodes that change, and yet it misses none.
proof fn plan_covers(
  tree: Tree,
  outermost: Access,
  plan: [(u64, Access)],
  top: u64,
  access: Access,
  id: u64,
) {
  require tree.is_sound(outermost), tree.is_plan(plan, top, access)
  require tree.nodes.has(id)
  decreases tree.depth(id)
  claim tree.is_covered(id, plan, top, access)

  if tree.folder_above(id) is some(folder) {
    plan_covers(tree, outermost, plan, top, access, folder)
  }
}

proof fn outside_is_unchanged(tree: Tree, outermost: Access, top: u64, access: Access, id: u64) {
  require tree.is_sound(outermost), tree.nodes.has(id), not tree.lies_within(id, top)
  decreases tree.depth(id)
  claim tree.would_have(id, top, access) == tree.nodes[id].access()

  if tree.folder_above(id) is some(folder) {
    outside_is_unchanged(tree, outermost, top, access, folder)
  }
}

pub proof fn inner_is_deeper(tree: Tree, id: u64, top: u64) {
  decreases tree.depth(id)
  claim if tree.lies_within(id, top) { tree.depth(id) >= tree.depth(top) }

  if tree.folder_above(id) is some(folder) { inner_is_deeper(tree, folder, top) }
}

// Whether `after` is this tree with another place or another rule for `top`, and for nothing else.
pub spec fn Tree.changes_only(self, top: u64, after: Tree) -> Bool {
  every id: u64 { after.nodes.has(id) == @nodes.has(id) } and every id, node in after.nodes {
    @nodes.get(id) is some(was)
      and node.permitted == was.permitted
      and node.nameable == was.nameable
      and (id == top or (node.rule() == was.rule() and node.place == was.place))
  }
}

// Whether `after` is this tree with the devices that a plan gives.
pub spec fn Tree.adopts(self, plan: [(u64, Access)], after: Tree) -> Bool {
  after.next_serial == @next_serial
    and identical(after.depths, @depths)
    and every id: u64 { after.nodes.has(id) == @nodes.has(id) }
    and every id, node in after.nodes {
      @nodes.get(id) is some(was)
        and identical(node, Node { ..was, permitted: node.permitted, nameable: node.nameable })
        and (plan.has((id, node.access()))
          or (node.access() == was.access() and every step in plan { step.0 != id }))
    }
}

// A plan is made for `before`. Then `top` gets its new place or rule, or the root gets new
// standings around it, and the plan is adopted.
pub proof fn adoption_follows_rules(
  before: Tree,
  outermost: Access,
  plan: [(u64, Access)],
  top: u64,
  access: Access,
  changed: Tree,
  after: Tree,
  new_outermost: Access,
) {
  require before.is_sound(outermost), before.is_plan(plan, top, access)
  require before.changes_only(top, changed), changed.is_linked(), changed.adopts(plan, after)
  require top == root or new_outermost == outermost
  require changed.nodes.get(top) is some(node)
    and access == narrow(before.around(node.place, new_outermost), node.entry.body)
    and if node.place is some(place) { not before.lies_within(place.folder, top) }
  claim after.is_sound(new_outermost)
  claim before.keeps_other_rules(top, after)

  same_links_are_linked(changed, after)
  prove every id, node in after.nodes {
    node.access() == before.would_have(id, top, access) and not node.permitted.is_empty()
  } by {
    plan_covers(before, outermost, plan, top, access, id)
  }

  if changed.nodes[top].place is some(place) {
    outside_is_unchanged(before, outermost, top, access, place.folder)
  }

  prove every id, node in after.nodes {
    node.access() == narrow(after.around(node.place, new_outermost), node.entry.body)
  } by {
    prove changed.nodes.has(id) and before.nodes.has(id)
    prove node.place == changed.nodes[id].place and node.entry == changed.nodes[id].entry
    prove node.access() == before.would_have(id, top, access)
    prove (node.place is none) == (id == root)
    if node.place is some(place) {
      prove changed.nodes.has(place.folder)
      prove after.nodes[place.folder].access() == before.would_have(place.folder, top, access)
      prove id == top or before.folder_above(id) == place.folder
    }

    if id == top {
      prove after.around(node.place, new_outermost) == before.around(node.place, new_outermost)
    } else {
      prove node.rule() == before.nodes[id].rule() and node.place == before.nodes[id].place
    }

    cases id == top
  }
}

pub proof fn record_matches_rules(tree: Tree, outermost: Access, id: u64, device: Device) {
  require tree.is_sound(outermost), tree.nodes.has(id)
  decreases tree.depth(id)
  claim tree.nodes[id].nameable.has(device)
    == (outermost.nameable.has(device) and tree.rules_allow(id, device))
  claim tree.nodes[id].permitted.has(device)
    == if tree.is_ruled(id) {
      tree.nodes[id].nameable.has(device)
    } else {
      outermost.permitted.has(device) and tree.rules_allow(id, device)
    }

  if tree.folder_above(id) is some(folder) { record_matches_rules(tree, outermost, folder, device) }
}
