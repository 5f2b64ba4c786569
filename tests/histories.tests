// Random histories on small devices, which often fill up. Every name and every piece of contents
// has a unique mark, so that the raw bytes of the devices, and of each write, show whose they are.

import homefs { BadDevices, DeviceReport, FolderReport, Refusal, Removed, Volume, block_size }
import random { Rng }
import ../devices { Device, DeviceFailure, DeviceSet, Devices, Standing }
import ../disk/layout { counts_end, counts_offset }
import ../disk/roster { Roster }
import ../simulator { Rack }
import ./helpers {
  blank_disk, format_first, images, is_blank_past_label, rack_of, raw_bytes, used_disk,
  whole_blocks_on,
}
import ./interruptions { draw_point, finishes }
import ./model { Item, Model, Rule, Step, device_count, first_count, parent_of }

const capacities = [5, 6, 8, 9, 4, 7]
const mark_size = 10
const piece_size = 1024

with Devices = rack_of(capacities)

test "a volume agrees with the model, and keeps every rule" (seed: u32) {
  set_time_limit(120s)
  var author = Author { rng: random.new(seed) }
  var model = Model {}
  var volume = format_first(first_count)
  for _ in 0..100 {
    step = author.next_step(model)
    before = volume.audit()
    first_write = Devices.write.calls.size
    first_wipe = Devices.wipe.calls.size
    if try_step(edit volume, step) is some(refusal) {
      expect Devices.write.calls.size == first_write and Devices.wipe.calls.size == first_wipe
      if model.after(step) is not none { check_refusal(volume, model, step, refusal) }
    } else {
      model = model.after(step) else panic("{step} should have been refused")
    }

    check_writes(model, step, first_write)
    if step is :relocate(limit) { check_relocation(volume, before, limit, first_write) }
    if author.rng.chance(0.2) {
      Devices.cut_power(author.rng.below(1000))
      volume = Volume.mount()
    }

    expect contents_of(volume) == model
    check_devices(volume, model)
  }
}

test "a failure at any point leaves the state before the step or after it" (seed: u32) {
  set_time_limit(120s)
  var author = Author { rng: random.new(seed) }
  var model = Model {}
  var volume = format_first(first_count)
  for _ in 0..100 {
    step = author.next_step(model)
    first_write = Devices.write.calls.size
    working_calls = draw_point(edit author.rng, usual: 45)
    Devices.fail_after(working_calls)
    refusal = try_step(edit volume, step) catch DeviceFailure(_) {
      // The power may or may not have failed too, and the mount itself may be interrupted.
      loop {
        if author.rng.chance(0.7) { Devices.cut_power(author.rng.below(1000)) }
        Devices.fail_after(draw_point(edit author.rng, usual: 100))
        if finishes(() => { volume = Volume.mount() }) { break }
      }

      // This shows whether the mount left anything that wasn't durable.
      Devices.cut_power(author.rng.below(1000))

      // The first call only checks for a later mount, and even a step that's refused makes it.
      outcome = if working_calls == 0 { some(copy model) } else { model.after(step) }
      intended = outcome else panic("{step} should have been refused")
      check_writes(intended, step, first_write)
      if contents_of(volume) == intended { model = intended }
      expect contents_of(volume) == model
      check_devices(volume, model)
      continue
    }

    Devices.reconnect()
    if refusal is none {
      model = model.after(step) else panic("{step} should have been refused")
    }

    check_writes(model, step, first_write)
  }
}

test "of all the volumes that a program holds, only the latest uses the devices" (seed: u32) {
  set_time_limit(120s)
  var author = Author { rng: random.new(seed) }
  var model = Model {}
  var volume = format_first(first_count)
  var older = List<Volume>(), id: u64 = 1, may_be_stopped = false
  for _ in 0..60 {
    match author.rng.below(40) {
      0 => {
        // The ids go back and forth, so a format may bring back an older volume's.
        id = 3 - id
        older.push(replace(edit volume, format_first(first_count, id)))
        for spare in first_count..device_count {
          Devices.wipe(spare, 0, Devices.sizes()[spare])
          Devices.flush(spare)
        }

        (model, may_be_stopped) = (Model {}, false)
      }
      1..=12 => {
        if author.rng.chance(0.5) { Devices.fail_after(draw_point(edit author.rng, usual: 80)) }
        may_be_stopped = not finishes(() => older.push(replace(edit volume, Volume.mount())))
        Devices.reconnect()
      }
      13..=20 => Devices.cut_power(author.rng.below(1000))
      else => {}
    }

    step = author.next_step(model)
    for edit stale in older { expect_stopped(edit stale, step, model) }

    first_write = Devices.write.calls.size
    match try_step(edit volume, step) {
      none => model = model.after(step) else panic("{step} should have been refused")
      some(:needs_mount) => {
        expect may_be_stopped
        expect_stopped(edit volume, step, model)
        continue
      }
      some(refusal) => if model.after(step) is not none {
        check_refusal(volume, model, step, refusal)
      }
    }

    check_writes(model, step, first_write)
    expect contents_of(volume) == model
  }

  volume = Volume.mount()
  expect contents_of(volume) == model
  check_devices(volume, model)
}

test "any disk but a device's own is as good as none, and is left alone" (seed: u32) {
  set_time_limit(120s)
  var author = Author { rng: random.new(seed) }
  var model = Model {}
  var volume = format_first(first_count)
  for at in 0..60 {
    step = author.next_step(model)
    if at >= 20 and author.rng.chance(0.25) {
      device = volume.devices.list()[author.rng.below(volume.devices.count())]
      if device != 0 { check_stranger(step, model, device, author.stranger(device)) }
    }

    if try_step(edit volume, step) is none {
      model = model.after(step) else panic("{step} should have been refused")
    }
  }
}

type Answer = given(Refusal?) | failed

// What came of reading each file and then of a step, and what the other positions held afterward.
data Trial {
  reads: List<List<u8>?>,
  answer: Answer,
  others: List<List<u8>>,
  has_changed_disk: Bool,
}

// Mounts a copy of the devices, and then has this disk in a device's position, or with [], none.
fn try_with_disk(step: Step, model: Model, device: Device, disk: [u8]) -> Trial {
  var rack = Rack.from_images(images())
  var volume = with Devices = edit rack { Volume.mount() }
  _ = rack.unplug(device)
  rack.plug(device, copy disk)
  with Devices = edit rack {
    files = model.items.filter_map((path, item) => if item is :file(_) { copy path } else { none })
    reads = files.map(path => some(volume.read(path)) catch DeviceFailure(_) { none })
    answer: Answer = Answer.given(try_step(edit volume, step)) catch e {
      if e is DeviceFailure(failure) {
        expect failure.device == device
      } else {
        expect e is BadDevices(_)
      }

      :failed
    }

    var others = images()
    Trial { reads, answer, has_changed_disk: others.remove(device) != disk, others }
  }
}

fn check_stranger(step: Step, model: Model, device: Device, stranger: [u8]) {
  with_stranger = try_with_disk(step, model, device, stranger)
  expect not with_stranger.has_changed_disk
  expect with_stranger == try_with_disk(step, model, device, [])

  // Whatever gets an answer gets the right one, so it can't have needed the disk.
  with_own = try_with_disk(step, model, device, raw_bytes(device))
  for at, bytes in with_stranger.reads { expect bytes is none or bytes == with_own.reads[at] }
  if with_stranger.answer != :failed {
    expect Trial { ..with_stranger, reads: with_own.reads } == with_own
  }

  // And a step that has no use for the disk doesn't fail.
  if step is :join(_) | :set_standing(_, _) { expect with_stranger.answer != :failed }
}

// A volume that has been stopped refuses a step and every read, and leaves the devices alone.
fn expect_stopped(edit volume: Volume, step: Step, model: Model) {
  changes = Devices.write.calls.size + Devices.wipe.calls.size
  expect try_step(edit volume, step) == :needs_mount
  for path, _ in model.items { expect volume.read("/{path}") fails :needs_mount }
  expect Devices.write.calls.size + Devices.wipe.calls.size == changes
}

// Making up steps

type Author { rng: Rng, marks: Int = 0 }

fn Author.next_step(edit self, model: Model) -> Step {
  path = @pick(model, _ => true)
  file = @pick(model, item => item is :file(bytes) and not bytes.is_empty())
  folder = @pick(model, item => item is :folder(_))
  fresh = if @rng.chance(0.05) { copy path } else { "{folder}/{@mark()}" }

  // Empty files in the root come first, so that its directory soon needs a second block.
  if model.items.size < 12 { return :save("/{@mark()}", []) }
  if @rng.chance(0.2) { return @device_step(model) }
  match @rng.below(15) {
    0 | 1 => :make_folder(fresh, @rule(model))
    2 | 3 => :save(fresh, @pieces())
    4 => :save(file, @pieces())
    5 => :write_at(file, @rng.below(10) * piece_size, @pieces())
    6 => :resize(file, @rng.below(10) * piece_size)
    7 => :remove(if @rng.chance(0.5) { path } else { file })
    8 => :move(if @rng.chance(0.5) { path } else { file }, fresh)
    9 => :move(@pick(model, item => item is :folder(_)), fresh)
    10 | 11 => :set_rule(folder, @rule(model))
    12 => :remove_all(if @rng.chance(0.8) { folder } else { path })
    else => :relocate(if @rng.chance(0.5) { @rng.below(4) } else { 100 })
  }
}

fn Author.device_step(edit self, model: Model) -> Step {
  device = @rng.below(model.standings.size + 1)
  retiring = model.standings.find(:retiring)
  match @rng.below(8) {
    0 => :join(if @rng.chance(0.5) { :shared } else { :reserved })
    1 => :remove_device(device)
    2 | 3 => :remove_device(retiring else device)
    else => :set_standing(device, Standing.all[@rng.below(3)])
  }
}

fn Author.pick(edit self, model: Model, is_wanted: fn(Item) -> Bool) -> Text {
  paths = model.items.filter_map((path, item) => if is_wanted(item) { copy path } else { none })
  @rng.choice(paths) else "/missing"
}

fn Author.mark(edit self) -> Text {
  @marks += 1
  "<mark{@marks.zero_pad(4)}>"
}

fn Author.pieces(edit self) -> List<u8> {
  var bytes = List<u8>()
  for _ in 0..@rng.below(11) { bytes.extend(@mark().pad_end(piece_size)) }
  bytes
}

// A disk that isn't this device: another of the rack's, a blank one of any size, a used one, or the
// device of another volume.
fn Author.stranger(edit self, device: Device) -> List<u8> {
  match @rng.below(5) {
    0 => raw_bytes((device + @rng.between(1, device_count - 1)) % device_count)
    1 => blank_disk(capacities[device])
    2 => List.filled([1, 31, 5000][@rng.below(3)], u8(0))
    3 => used_disk(capacities[device])
    else => {
      // With the same id, only the size tells it apart.
      (id, more_blocks) = if @rng.chance(0.5) { (u64(2), 0) } else { (u64(1), 1) }
      with Devices = rack_of(capacities.map(blocks => blocks + more_blocks)) {
        _ = format_first(first_count, id)
        raw_bytes(device)
      }
    }
  }
}

// A few of these name a number that hasn't been used.
fn Author.rule(edit self, model: Model) -> Rule? {
  if @rng.chance(0.2) { return none }
  numbers = List.filled_by(model.standings.size + Int(@rng.chance(0.1)), device => Int(device))
  count = @rng.between(1, numbers.size - 1)
  Rule { devices: @rng.sample(numbers, count).sorted() }
}

// Running them

fn try_step(edit volume: Volume, step: Step) -> Refusal? {
  {
    match step {
      :make_folder(path, rule) => volume.make_folder("/{path}", set_of(rule))
      :save(path, bytes) => volume.save("/{path}", bytes)
      :write_at(path, offset, bytes) => volume.write_at("/{path}", offset, bytes)
      :resize(path, size) => volume.resize("/{path}", size)
      :remove(path) => volume.remove("/{path}")
      :remove_all(path) => remove_and_count(edit volume, "/{path}")
      :move(source, target) => { _ = volume.move("/{source}", "/{target}") }
      :set_rule(path, rule) => { _ = volume.set_rule("/{path}", set_of(rule)) }
      :relocate(limit) => { _ = volume.relocate(limit) }
      :join(standing) => {
        _ = volume.join(if standing == :shared { :shared } else { :reserved })
      }
      :set_standing(device, standing) => { _ = volume.set_standing(device, standing) }
      :remove_device(device) => volume.remove_device(device)
    }
  } catch Refusal(refusal) {
    return refusal
  }

  none
}

// The counts are what the volume has lost, and every block that's left is where it was.
fn remove_and_count(edit volume: Volume, path: Str) {
  before = totals(volume)
  blocks = volume.audit().flat_map(block_positions)
  removed = volume.remove_all(path)
  after = totals(volume)
  expect removed.files == before.files - after.files
  expect removed.folders == before.folders - after.folders
  expect removed.blocks == before.blocks - after.blocks
  expect volume.audit().flat_map(block_positions).all(block => blocks.has(block))
}

fn totals(volume: Volume) -> Removed {
  reports = volume.audit()
  Removed {
    files: reports.sum(report => volume.list(report.path).count(info => info.kind is :file(_))),
    folders: reports.size,
    blocks: volume.list_devices().sum(report => report.used),
  }
}

fn set_of(rule: Rule?) -> DeviceSet? {
  var set = DeviceSet {}
  for device in (try rule).devices { set.add(device) }
  set
}

fn contents_of(volume: Volume) -> Model {
  var items = Map<Text, Item>(), unvisited: List<Text> = [""]
  while unvisited.pop() is some(path) {
    items[path] = match volume.info("/{path}").kind {
      :file(_) => :file(volume.read(path))
      :folder(rule) => {
        for info in volume.list("/{path}") { unvisited.push("{path}/{info.name}") }
        :folder(rule.map(set => Rule { devices: set.list().map(device => Int(device)) }))
      }
    }
  }

  var standings = List<Standing?>.filled(Roster.load().next_number(), none)
  for report in volume.list_devices() { standings[report.device] = report.standing }
  Model { items, standings }
}

// The folder whose directory a step changes. The root's rule is in no folder's.
fn changed_folder(step: Step) -> Text? {
  match step {
    :relocate(_) | :set_rule("", _) | :join(_) | :set_standing(_, _) | :remove_device(_) => none
    :make_folder(path, _) | :set_rule(path, _) | :save(path, _) | :write_at(path, _, _) =>
      copy parent_of(path)
    :resize(path, _) | :remove(path) | :remove_all(path) | :move(_, path) => copy parent_of(path)
  }
}

fn room(volume: Volume, model: Model, step: Step) -> Size {
  folder = changed_folder(step) else panic("{step} needs no space")
  model.permitted(folder).sum(device => volume.free_blocks(DeviceSet.of([device])))
}

// Any step but a removal may need one block for its directory.
fn most_blocks_needed(step: Step) -> Size {
  match step {
    :remove(_) | :remove_all(_) => 0
    :relocate(_) | :join(_) | :set_standing(_, _) | :remove_device(_) => 0
    :make_folder(_, _) | :move(_, _) | :set_rule(_, _) => 1
    :save(_, bytes) => 1 + bytes.size.ceil_div(block_size)
    :write_at(_, offset, bytes) => 1 + (offset + bytes.size).ceil_div(block_size)
    :resize(_, size) => 1 + size.ceil_div(block_size)
  }
}

// Checking the rules

// A step that the model allows can only be refused because of where the blocks lie.
fn check_refusal(volume: Volume, model: Model, step: Step, refusal: Refusal) {
  if step is :remove_device(device) {
    expect refusal == :holds_blocks and whole_blocks_on(device) > 0
  } else {
    expect refusal == :no_space and room(volume, model, step) < most_blocks_needed(step)
  }
}

fn marks_in(bytes: [u8]) -> List<(Size, Text)> {
  bytes.find_all_bytes("<mark").map(at => (Size(at), bytes[at..at + mark_size].utf8_lossy()))
}

// The folder that each mark belongs to.
fn owners(model: Model) -> Map<Text, Text> {
  var folders = Map<Text, Text>()
  for path, item in model.items {
    (folder, name) = path.cut_last('/')
    if name is some(mark) and mark.starts_with("<mark") { folders[mark] = folder }
    if item is :file(bytes) {
      for (_, mark) in marks_in(bytes) { folders[mark] = folder }
    }
  }

  folders
}

// A change to a folder writes nothing at all to a device that it forbids, and no write carries
// anyone's mark to a device that they forbid.
fn check_writes(model: Model, step: Step, first_write: Size) {
  folders = owners(model)
  for call in Devices.write.calls[first_write..] {
    is_mount_count = call.args.device == 0
      and counts_offset <= call.args.offset <= counts_end - call.args.bytes.size
    if changed_folder(step) is some(folder) and not is_mount_count {
      expect model.permits(folder, call.args.device)
    }

    // Only the volume's own records, in device 0's header, go on a device that no one may use.
    if model.standing(call.args.device) is none | some(:retiring) {
      expect call.args.device == 0 and call.args.offset + call.args.bytes.size <= block_size
    }

    for (_, mark) in marks_in(call.args.bytes) {
      // A name that's being replaced may be copied with its directory block, under the check above.
      if folders.get(mark) is some(folder) {
        expect model.permits(folder, call.args.device)
      } else {
        expect step is :move(_, _)
      }
    }
  }
}

// Each of a report's blocks, as its device and offset.
fn block_positions(report: FolderReport) -> List<(Device, Int)> {
  report.extents.flat_map(extent => {
    List.filled_by(extent.size / block_size, at => (extent.device, extent.offset + at * block_size))
  })
}

// Blocks that kept the rule are where they were, and one block was written for each that didn't.
fn check_relocation(volume: Volume, before: [FolderReport], limit: Size, first_write: Size) {
  var moved = 0
  for at, report in volume.audit() {
    for block in block_positions(before[at]) {
      if block_positions(report).has(block) { continue }
      expect not report.permitted.has(block.0)
      moved += 1
    }

    if volume.progress() is :stalled(_) and report.misplaced_blocks() > 0 {
      expect volume.free_blocks(report.permitted) == 0
    }
  }

  expect moved == Devices.write.calls[first_write..].sum(call => call.args.bytes.size / block_size)
  expect moved <= limit and (moved == limit or volume.progress() is not :pending(_))
}

// Every mark on a device is in use, appears once, and lies where the audit says that its folder
// does. The relocation is done exactly when nothing lies on a device that the model forbids.
fn check_devices(volume: Volume, model: Model) {
  reports = Map.of(volume.audit(), report => (copy report.path.trim_suffix("/"), copy report))
  var unseen = owners(model), misplaced = 0
  for device in 0..device_count {
    for (offset, mark) in marks_in(raw_bytes(device)) {
      folder = unseen.swap_remove(mark) else panic("{mark} was left on device {device}")
      expect reports[folder].extents.any(extent => {
        extent.device == device and extent.offset <= offset < extent.offset + extent.size
      })
    }

    used = reports.values().sum(report => report.blocks_on(device))
    free = volume.free_blocks(DeviceSet.of([device]))
    if model.standing(device) is some(standing) {
      expect used + free == capacities[device]
      expect volume.list_devices().has(DeviceReport { device, standing, used, free })
    } else {
      expect used == 0 and free == 0 and is_blank_past_label(raw_bytes(device))
    }

    for folder, report in reports {
      expect report.permitted.has(device) == model.permits(folder, device)
      if not model.permits(folder, device) { misplaced += report.blocks_on(device) }
    }
  }

  expect unseen.is_empty()
  match volume.progress() {
    :done => { expect misplaced == 0 }
    :pending(left) | :stalled(left) => { expect left == misplaced and left > 0 }
  }
}
