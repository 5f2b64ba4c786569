// A plain version of the file system, written from the spec. It keeps whole paths in a Map, and
// works out what's permitted by looking at every folder above.

import ../../devices { Standing }

pub data Rule { devices: List<Int> }
pub type Item = file(List<u8>) | folder(Rule?)

pub type Step =
  | make_folder(Text, Rule?)
  | save(Text, List<u8>)
  | write_at(Text, Size, List<u8>)
  | resize(Text, Size)
  | remove(Text)
  | remove_all(Text)
  | move(Text, Text)
  | set_rule(Text, Rule?)
  | relocate(Size)
  | join(Standing)
  | set_standing(Int, Standing)
  | remove_device(Int)

// How many devices are formatted, and how many are plugged in.
pub const first_count = 4
pub const device_count = 6

pub data Model {
  items: Map<Text, Item> = Map.of_pairs([("", Item.folder(none))]),  // The root's path is "".

  // There's one for each number that has been used. A removed device has none.
  standings: List<Standing?> = List.filled(first_count, :shared),
}

pub fn Model.standing(self, device: Int) -> Standing? { try @standings.get(device) }

pub fn parent_of(path: Str) -> Str { path.cut_last('/').0 }

fn is_at_or_below(path: Str, top: Str) -> Bool { path == top or path.starts_with("{top}/") }

pub fn Model.permits(self, path: Str, device: Int) -> Bool {
  var has_rule = false
  for above, item in @items {
    if item is :folder(some(rule)) and is_at_or_below(path, above) {
      if not rule.devices.has(device) { return false }
      has_rule = true
    }
  }

  @standing(device) == :shared or (@standing(device) == :reserved and has_rule)
}

pub fn Model.permitted(self, path: Str) -> List<Int> {
  List.filled_by(device_count, device => device).filter(device => @permits(path, device))
}

// Returns the state after a step, or none if the step has to be refused. It knows nothing of space,
// or of which blocks a device holds.
pub fn Model.after(self, step: Step) -> Model? {
  if step is :make_folder(_, some(rule)) | :set_rule(_, some(rule))
      and rule.devices.any(device => device >= @standings.size) {
    return none
  }

  var items = copy @items, standings = copy @standings
  match step {
    :make_folder(path, rule) => {
      if not @is_free(path) { return none }
      items[path] = :folder(rule)
    }
    :save(path, bytes) => {
      if not @is_free(path) and items.get(path) is not some(:file(_)) { return none }
      items[path] = :file(bytes)
    }
    :write_at(path, offset, bytes) => {
      var contents = try @contents(path)
      if not bytes.is_empty() {
        contents.grow_to(offset + bytes.size, 0)
        contents[offset..offset + bytes.size].copy_from(bytes)
      }

      items[path] = :file(contents)
    }
    :resize(path, size) => {
      var contents = try @contents(path)
      contents.grow_to(size, 0)
      contents.truncate(size)
      items[path] = :file(contents)
    }
    :remove(path) => {
      if path == "" or items.count((other, _) => is_at_or_below(other, path)) != 1 { return none }
      items.swap_remove(path)
    }
    :remove_all(path) => {
      if path == "" or not items.has(path) { return none }
      items.retain((other, _) => not is_at_or_below(other, path))
    }
    :move(source, target) => {
      if not items.has(source) or not @is_free(target) or is_at_or_below(target, source) {
        return none
      }

      items.clear()
      for path, item in @items {
        items[if is_at_or_below(path, source) { target + path[source.size..] } else { copy path }] =
          item
      }
    }
    :set_rule(path, rule) => {
      if items.get(path) is not some(:folder(_)) { return none }
      items[path] = :folder(rule)
    }
    :relocate(_) => {}
    :join(standing) => {
      if standings.size == device_count { return none }
      standings.push(standing)
    }
    :set_standing(device, standing) => {
      if @standing(device) is none { return none }
      standings[device] = standing
    }
    :remove_device(device) => {
      if device == 0 or @standing(device) != :retiring { return none }
      standings[device] = none
    }
  }

  next = Model { items, standings }
  if next.items.any((path, item) => item is :folder(_) and next.permitted(path).is_empty()) {
    return none
  }

  next
}

fn Model.contents(self, path: Str) -> List<u8>? {
  if @items.get(path) is some(:file(bytes)) { copy bytes } else { none }
}

fn Model.is_free(self, path: Str) -> Bool {
  not @items.has(path) and @items.get(parent_of(path)) is some(:folder(_))
}

test "the model narrows rules, and carries them along in a move" {
  var model = Model {}
  steps: List<Step> = [
    :make_folder("/a", Rule { devices: [0, 1] }),
    :make_folder("/b", Rule { devices: [1, 2] }),
    :save("/b/file", []),
    :move("/b", "/a/b"),
  ]

  for step in steps { model = model.after(step) else panic("each step is allowed") }
  expect model.permitted("/a/b/file") == [1] and model.permitted("") == [0, 1, 2, 3]
  expect model.after(:set_rule("/a", Rule { devices: [0] })) is none
}
