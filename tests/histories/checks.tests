// Checks the rules after a step, against the calls that it made and the devices' raw bytes.

import homefs { DeviceReport, FolderReport, Refusal, Volume, block_size }
import ../../devices { DeviceSet, Devices }
import ../../disk/layout { counts_end, counts_offset }
import ../helpers { is_blank_past_label, raw_bytes, whole_blocks_on }
import ./author { capacities, marks_in }
import ./model { Model, Step, device_count, parent_of }
import ./runner { block_positions, try_step }

// A step that the model allows can only be refused because of where the blocks lie.
pub fn check_refusal(volume: Volume, model: Model, step: Step, refusal: Refusal) {
  if step is :remove_device(device) {
    expect refusal == :holds_blocks and whole_blocks_on(device) > 0
  } else {
    expect refusal == :no_space and room(volume, model, step) < most_blocks_needed(step)
  }
}

// The folder whose directory a step changes. The root's rule is in no folder's.
fn changed_folder(step: Step) -> Text? {
  match step {
    :relocate(_) | :set_rule("", _) | :join(_) | :set_standing(_, _) | :remove_device(_) => none
    :make_folder(path, _) | :set_rule(path, _) | :save(path, _) | :write_at(path, _, _) =>
      copy parent_of(path)
    :resize(path, _) | :remove(path) | :remove_all(path) | :move(_, path) => copy parent_of(path)
  }
}

fn room(volume: Volume, model: Model, step: Step) -> Size {
  folder = changed_folder(step) else panic("{step} needs no space")
  model.permitted(folder).sum(device => volume.free_blocks(DeviceSet.of([device])))
}

// Any step but a removal may need one block for its directory.
fn most_blocks_needed(step: Step) -> Size {
  match step {
    :remove(_) | :remove_all(_) => 0
    :relocate(_) | :join(_) | :set_standing(_, _) | :remove_device(_) => 0
    :make_folder(_, _) | :move(_, _) | :set_rule(_, _) => 1
    :save(_, bytes) => 1 + bytes.size.ceil_div(block_size)
    :write_at(_, offset, bytes) => 1 + (offset + bytes.size).ceil_div(block_size)
    :resize(_, size) => 1 + size.ceil_div(block_size)
  }
}

// The folder that each mark belongs to.
fn owners(model: Model) -> Map<Text, Text> {
  var folders = Map<Text, Text>()
  for path, item in model.items {
    (folder, name) = path.cut_last('/')
    if name is some(mark) and mark.starts_with("<mark") { folders[mark] = folder }
    if item is :file(bytes) {
      for (_, mark) in marks_in(bytes) { folders[mark] = folder }
    }
  }

  folders
}

// A change to a folder writes nothing at all to a device that it forbids, and no write carries
// anyone's mark to a device that they forbid.
pub fn check_writes(model: Model, step: Step, first_write: Size) {
  folders = owners(model)
  for call in Devices.write.calls[first_write..] {
    is_mount_count = call.args.device == 0
      and counts_offset <= call.args.offset <= counts_end - call.args.bytes.size
    if changed_folder(step) is some(folder) and not is_mount_count {
      expect model.permits(folder, call.args.device)
    }

    // Only the volume's own records, in device 0's header, go on a device that no one may use.
    if model.standing(call.args.device) is none | some(:retiring) {
      expect call.args.device == 0 and call.args.offset + call.args.bytes.size <= block_size
    }

    for (_, mark) in marks_in(call.args.bytes) {
      // A name that's being replaced may be copied with its directory block, under the check above.
      if folders.get(mark) is some(folder) {
        expect model.permits(folder, call.args.device)
      } else {
        expect step is :move(_, _)
      }
    }
  }
}

// Blocks that kept the rule are where they were, and one block was written for each that didn't.
pub fn check_relocation(volume: Volume, before: [FolderReport], limit: Size, first_write: Size) {
  var moved = 0
  for at, report in volume.audit() {
    for block in block_positions(before[at]) {
      if block_positions(report).has(block) { continue }
      expect not report.permitted.has(block.0)
      moved += 1
    }

    if volume.progress() is :stalled(_) and report.misplaced_blocks() > 0 {
      expect volume.free_blocks(report.permitted) == 0
    }
  }

  expect moved == Devices.write.calls[first_write..].sum(call => call.args.bytes.size / block_size)
  expect moved <= limit and (moved == limit or volume.progress() is not :pending(_))
}

// Every mark on a device is in use, appears once, and lies where the audit says that its folder
// does. The relocation is done exactly when nothing lies on a device that the model forbids.
pub fn check_devices(volume: Volume, model: Model) {
  reports = Map.of(volume.audit(), report => (copy report.path.trim_suffix("/"), copy report))
  var unseen = owners(model), misplaced = 0
  for device in 0..device_count {
    for (offset, mark) in marks_in(raw_bytes(device)) {
      folder = unseen.swap_remove(mark) else panic("{mark} was left on device {device}")
      expect reports[folder].extents.any(extent => {
        extent.device == device and extent.offset <= offset < extent.offset + extent.size
      })
    }

    used = reports.values().sum(report => report.blocks_on(device))
    free = volume.free_blocks(DeviceSet.of([device]))
    if model.standing(device) is some(standing) {
      expect used + free == capacities[device]
      expect volume.list_devices().has(DeviceReport { device, standing, used, free })
    } else {
      expect used == 0 and free == 0 and is_blank_past_label(raw_bytes(device))
    }

    for folder, report in reports {
      expect report.permitted.has(device) == model.permits(folder, device)
      if not model.permits(folder, device) { misplaced += report.blocks_on(device) }
    }
  }

  expect unseen.is_empty()
  match volume.progress() {
    :done => { expect misplaced == 0 }
    :pending(left) | :stalled(left) => { expect left == misplaced and left > 0 }
  }
}

// A volume that has been stopped refuses a step and every read, and leaves the devices alone.
pub fn expect_stopped(edit volume: Volume, step: Step, model: Model) {
  changes = Devices.write.calls.size + Devices.wipe.calls.size
  expect try_step(edit volume, step) == :needs_mount
  for path, _ in model.items { expect volume.read("/{path}") fails :needs_mount }
  expect Devices.write.calls.size + Devices.wipe.calls.size == changes
}
