// Removes a folder of 30,000 files and a chain of 2,000 folders, in one call each, and then again
// with a power cut. It's too large for an ordinary test, which records its calls.

import homefs { BadDevices, Damage, Refusal, Removed, Volume, device_size }
import ../devices { DeviceFailure, Devices }
import ../simulator { Rack }

fn check(is_true: Bool, what: Str) {
  if not is_true { panic("expected that {what}") }
}

fn grow_wide(edit volume: Volume) {
  volume.make_folder("/iwi")
  for folder in 0..300 {
    volume.make_folder("/iwi/hapū {folder}")
    for file in 0..100 { volume.save("/iwi/hapū {folder}/songs {file}", "waiata") }
  }
}

fn grow_deep(edit volume: Volume) {
  var path = "/iwi"
  for _ in 0..2000 {
    volume.make_folder(path)
    path.add("/hapū")
  }
}

fn check_empty(volume: Volume) {
  check(volume.list("/").is_empty(), "the root is empty")
  check(volume.list_devices()[0].used == 1, "only the root's directory is left")
}

fn check_wiped(rack: Rack) {
  for text in ["iwi", "hapū", "songs", "waiata"] {
    check(not rack.image(0).contains(text), "the device has no trace of {text}")
  }
}

fn check_cut_off(work: fn() fails DeviceFailure | Damage | Refusal | BadDevices) {
  work() catch DeviceFailure(_) { return }
  panic("expected that a device fails")
}

// The power fails early in the removal, and again while the mount is wiping the rest.
fn interrupt_removal(edit rack: Rack, is_wide: Bool) {
  var volume = with Devices = edit rack { Volume.mount() }
  with Devices = edit rack {
    if is_wide { grow_wide(edit volume) } else { grow_deep(edit volume) }
  }

  rack.fail_after(1000)
  with Devices = edit rack {
    check_cut_off(() => { _ = volume.remove_all("/iwi") })
  }

  rack.cut_power(seed: 1)
  rack.fail_after(6000)
  with Devices = edit rack {
    check_cut_off(() => { _ = Volume.mount() })
  }

  rack.cut_power(seed: 2)
}

fn main() {
  var rack = Rack.new([device_size(40_000)])
  with Devices = edit rack {
    var volume = Volume.format(1)
    grow_wide(edit volume)
    wide = Removed { files: 30_000, folders: 301, blocks: 32_422 }
    check(volume.remove_all("/iwi") == wide, "the wide folder is all counted")

    grow_deep(edit volume)
    deep = Removed { files: 0, folders: 2000, blocks: 1999 }
    check(volume.remove_all("/iwi") == deep, "the chain is all counted")
    check_empty(volume)
  }

  check_wiped(rack)
  for is_wide in [true, false] {
    interrupt_removal(edit rack, is_wide)
    with Devices = edit rack { check_empty(Volume.mount()) }
    check_wiped(rack)
  }
}
