// Takes a tree of 22,000 folders and 20,000 files through a relocation, a power cut and a change of
// disk, and searches the raw devices. It's too large for an ordinary test, which records its calls.

import homefs { Volume, block_size, device_size }
import ../devices { DeviceSet, Devices }
import ../disk/layout { counts_end, counts_offset }
import ../disk/records { is_blank }
import ../simulator { Rack }

const capacity = 50_000
const width = 20_000
const depth = 2000
const home = DeviceSet.of([1])

fn check(is_true: Bool, what: Str) {
  if not is_true { panic("expected that {what}") }
}

fn grow_tree(edit volume: Volume) {
  volume.make_folder("/iwi", DeviceSet.of([0]))
  for n in 0..width {
    volume.make_folder("/iwi/hapū {n}")
    volume.save("/iwi/hapū {n}/songs", "waiata {n}")
  }

  var path = "/iwi"
  for _ in 0..depth {
    path.add("/hapū")
    volume.make_folder(path)
  }
}

// Returns how many blocks the audit finds misplaced, once it's known to list them all.
fn audit(volume: Volume) -> Size {
  reports = volume.audit("/iwi")
  check(reports.size == 1 + width + depth, "the audit has every folder")
  check(reports.all(report => report.permitted == home), "the rule has reached every folder")

  // The one block that it leaves out is the root's directory.
  listed = reports.sum(report => report.extents.sum(extent => extent.size)) / block_size
  check(listed + 1 + volume.free_blocks(volume.devices) == 2 * capacity, "it has every block")
  reports.sum(report => report.misplaced_blocks())
}

fn check_files(volume: Volume) {
  for n in 0..width {
    check(volume.read("/iwi/hapū {n}/songs") == "waiata {n}".bytes, "file {n} is unchanged")
  }
}

fn replace_device_1(edit rack: Rack) {
  rack.plug(2, List.filled(device_size(capacity), u8(7)))
  with Devices = edit rack {
    var volume = Volume.mount()
    check(volume.join(:reserved) == 2, "the new disk gets the next number")
    _ = volume.set_rule("/iwi", DeviceSet.of([1, 2]))
    used = volume.list_devices()[1].used
    check(volume.set_standing(1, :retiring) == :pending(used), "every block on the old disk waits")
    check(volume.relocate() == :done, "the old disk empties")
    volume.remove_device(1)
  }

  check(is_blank(rack.unplug(1)), "the old disk is blank")
  with Devices = edit rack { check_files(Volume.mount()) }
}

fn main() {
  var rack = Rack.new([device_size(capacity), device_size(capacity)]), left = 0
  with Devices = edit rack {
    var volume = Volume.format(1)
    grow_tree(edit volume)
    progress = volume.set_rule("/iwi", home)
    check(progress == :pending(audit(volume)), "every misplaced block is waiting")
    left = audit(volume) - 10_000
    check(volume.relocate(10_000) == :pending(left), "a step moves as many blocks as it may")
  }

  // The mount counts itself on device 0.
  written = rack.bytes_written(0) + counts_end - counts_offset
  rack.cut_power(seed: 1)
  with Devices = edit rack {
    var volume = Volume.mount()
    check(volume.progress() == :pending(left), "the relocation resumes where it stopped")
    check(volume.relocate() == :done and audit(volume) == 0, "the relocation finishes")
    check_files(volume)
  }

  check(rack.bytes_written(0) == written, "nothing else is written to the forbidden device")
  replace_device_1(edit rack)
  for text in ["hapū", "songs", "waiata"] {
    check(not rack.image(0).contains(text), "the forbidden device has no trace of {text}")
  }
}
