// One disk may be restored from an image that's older than the others.

import homefs { Damage, Volume }
import random { Rng }
import ../devices { Devices }
import ../simulator { Rack }
import ./helpers { blank_disk, images, only, rack_of, raw_bytes, try_mount }

test "a withdrawn file doesn't come back in a folder that was made later"
    with Devices = rack_of([10, 10]) {
  var volume = Volume.format(1)
  volume.make_folder("/iwi", only([1]))
  volume.save("/iwi/karakia", "waiata")
  earlier = images()
  _ = volume.remove_all("/iwi")
  volume = Volume.mount()
  volume.make_folder("/open")
  later = images()

  with Devices = Rack.from_images([later[0], earlier[1]]) {
    expect Volume.mount() fails Damage(_)
    expect images() == [later[0], earlier[1]]
  }

  with Devices = Rack.from_images(later) { expect Volume.mount().list("/open").is_empty() }
  with Devices = Rack.from_images(earlier) {
    expect Volume.mount().read("/iwi/karakia") == "waiata".bytes
  }
}

test "nor does one from before a format, though the mounts are counted afresh"
    with Devices = rack_of([10, 10]) {
  var volume = Volume.format(1)
  volume.make_folder("/iwi", only([1]))
  volume.save("/iwi/karakia", "waiata")
  earlier = raw_bytes(1)
  _ = Devices.unplug(0)
  Devices.plug(0, blank_disk(10))
  volume = Volume.format(1)
  volume.make_folder("/open")

  Devices.write(1, 0, earlier)
  expect Volume.mount() fails Damage.inconsistent
  expect raw_bytes(1) == earlier
}

// Every folder that has been made, and all that has been saved at each path. No name is used twice.
type Ledger { folders: Set<Text> = Set(), files: Map<Text, List<List<u8>>> = Map() }

fn Ledger.change(edit self, edit volume: Volume, edit rng: Rng, number: Int) {
  folders = volume.audit().map(report => copy report.path.trim_suffix("/"))
  folder = rng.choice(folders) else panic("there's a root")
  inner = volume.list("/{folder}").map(info => "{folder}/{info.name}")
  path = "{folder}/{number}"
  if rng.chance(0.4) and rng.choice(inner) is some(removed) {
    _ = volume.remove_all(removed)
  } else if rng.chance(0.5) {
    volume.make_folder(path, if folder == "" { only([rng.below(3)]) } else { none })
    @folders.add(path)
  } else {
    volume.save(path, "{number.zero_pad(3)}")
    @files[path] = [volume.read(path)]
  }
}

// Mounts these disks. That's either refused, or finds only what was once put at each path.
fn Ledger.check_paths(self, disks: List<List<u8>>) {
  with Devices = Rack.from_images(disks) {
    volume = try_mount() else return
    for report in volume.audit() {
      for info in volume.list(report.path) {
        path = "{report.path.trim_suffix("/")}/{info.name}"
        expect if info.kind is :folder(_) {
          @folders.has(path)
        } else {
          @files.get(path) is some(saved) and saved.has(volume.read(path))
        }
      }
    }
  }
}

test "whichever older image is put back, nothing turns up where it was never put" (seed: u32)
    with Devices = rack_of([16, 16, 16]) {
  set_time_limit(120s)
  var rng = random.new(seed), volume = Volume.format(1), ledger = Ledger {}
  var backups = List<List<List<u8>>>()
  for number in 0..14 {
    if rng.chance(0.1) {
      if rng.chance(0.5) {
        _ = Devices.unplug(0)
        Devices.plug(0, blank_disk(16))
      }

      volume = Volume.format(1)
    } else if rng.chance(0.5) {
      volume = Volume.mount()
    }

    ledger.change(edit volume, edit rng, number)
    for backup in backups.last_items(3) {
      var disks = images()
      device = rng.below(3)
      disks[device] = backup[device]
      ledger.check_paths(disks)
    }

    backups.push(images())
  }

  for backup in backups {
    with Devices = Rack.from_images(backup) { expect Volume.mount() succeeds }
  }
}
