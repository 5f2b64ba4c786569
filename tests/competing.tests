// Several folders that are relocating at once, and want the same room.

import homefs { FolderReport, Volume, block_size }
import random { Rng }
import ../devices { Device, DeviceSet, Devices }
import ./helpers { filling, only, rack_of }

const shared_devices: List<Device> = [1, 2, 3, 4]

// Device 0 has the root's directory, and is no folder's destination.
with Devices = rack_of([30, 9, 8, 7, 6])

// Puts each folder on one device, and then gives each a rule that names some of the others.
fn start_relocations(edit rng: Rng) -> Volume {
  var volume = Volume.format(1), sources = List<Device>()
  for n in 0..rng.between(2, 7) {
    blocks = rng.between(2, 7)
    var source = shared_devices[rng.below(4)]
    if rng.chance(0.5) or volume.free_blocks(only([source])) < blocks { source = 0 }
    if volume.free_blocks(only([source])) <= blocks { break }

    volume.make_folder("/{n}", only([source]))
    volume.save("/{n}/songs", List.filled((blocks - 1) * block_size, u8(1)))
    sources.push(source)
  }

  for n, source in sources {
    others = shared_devices.filter(device => device != source)
    _ = volume.set_rule("/{n}", only(rng.sample(others, rng.between(1, 3))))
  }

  volume
}

// The misplaced blocks fit unless some set of devices has less room than the blocks that can go
// nowhere else. That's Hall's theorem, so this needn't search for a way to place them.
fn fits(reports: [FolderReport], room: fn(DeviceSet) -> Size) -> Bool {
  for bits in 0..32 {
    devices = DeviceSet { bits: u64(bits) }
    confined = reports.filter(report => devices.has_all(report.permitted))
    if confined.sum(report => report.misplaced_blocks()) > room(devices) { return false }
  }

  true
}

// The same, counting the room that misplaced blocks will leave behind them.
fn fits_in_the_end(volume: Volume) -> Bool {
  reports = volume.audit()
  fits(reports, devices => volume.free_blocks(devices) + misplaced_on(reports, devices))
}

fn misplaced_on(reports: [FolderReport], devices: DeviceSet) -> Size {
  reports.sum(report => {
    devices.list()
      .sum(device => if report.permitted.has(device) { 0 } else { report.blocks_on(device) })
  })
}

fn relocate_in_steps(edit volume: Volume, edit rng: Rng) {
  while volume.relocate([1, 3, 1000][rng.below(3)]) is :pending(_) {
    if rng.chance(0.2) { volume = Volume.mount() }
  }
}

test "a relocation finishes if the misplaced blocks fit in the room that's free" (seed: u32) {
  set_time_limit(120s)
  var rng = random.new(seed)
  for _ in 0..5 {
    var volume = start_relocations(edit rng)
    if not fits(volume.audit(), devices => volume.free_blocks(devices)) { continue }

    relocate_in_steps(edit volume, edit rng)
    expect volume.progress() == :done
  }
}

test "a relocation never takes room that another will need in the end" (seed: u32) {
  set_time_limit(120s)
  var rng = random.new(seed)
  for _ in 0..5 {
    var volume = start_relocations(edit rng)
    if not fits_in_the_end(volume) { continue }

    relocate_in_steps(edit volume, edit rng)
    expect fits_in_the_end(volume)
  }
}

type WayOut = relocated | removed | overwritten

// Few seeds lead to this, so the tests above can't be relied on to try it.
test "a relocation doesn't count on room from blocks that have already left"
    with Devices = rack_of([20, 1, 2, 2, 2]) {
  var volume = Volume.format(1)
  for (path, device, blocks) in [("/old", 2, 1), ("/b", 3, 1), ("/c", 0, 2)] {
    volume.make_folder(path, only([device]))
    volume.save("{path}/songs", filling(blocks))
  }

  expect volume.set_rule("/old", only([4])) == :pending(2)
  match each(WayOut.all) {
    :relocated => { _ = volume.relocate() }
    :removed => for path in ["/old/songs", "/old"] { volume.remove(path) }
    :overwritten => volume.save("/old/songs", "haka")
  }

  expect volume.progress() == :done and volume.free_blocks(only([2])) == 2

  // /c needs device 3, which /b can only leave if /c spares it a block of device 2.
  var rules = [("/b", only([1, 2])), ("/c", only([2, 3]))]
  if each(false, true) { rules.reverse() }
  for (path, rule) in rules { _ = volume.set_rule(path, rule) }
  expect volume.progress() == :pending(5)

  step = each(1, 1000)
  while volume.relocate(step) is :pending(_) {}
  expect volume.progress() == :done
}
