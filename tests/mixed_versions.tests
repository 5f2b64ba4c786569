// While a file is being changed, the devices hold blocks of two versions of it.

import homefs { Volume, block_size }
import random { Rng }
import ../devices { DeviceFailure, Devices }
import ../disk/entry { Entry, FileState }
import ../disk/journal
import ../disk/layout { tag_size }
import ../simulator { Rack }
import ./helpers { entry_of, images, only, rack_of, raw_bytes, slot_of, try_mount }
import ./interruptions { Interruption, draw_point, finishes }

with Devices = rack_of([10])

const all_a = List.filled(2 * block_size, u8('a'))
const all_b = List.filled(2 * block_size, u8('b'))

// Returns /file as these disks have it, or none if the mount is refused.
fn read_file(disks: List<List<u8>>) -> List<u8>? {
  with Devices = Rack.from_images(disks) { (try try_mount(may_replay: true)).read("/file") }
}

test "a seal that's zeroed after a power cut doesn't mix a file's old and new contents" {
  var volume = Volume.format(1)
  volume.save("/file", all_a)
  _ = with Devices = Interruption {} { finishes(() => volume.save("/file", all_b)) }
  Devices.cut_power(each(0..3))

  var disks = images()
  undamaged = read_file(disks)
  expect undamaged == all_a or undamaged == all_b

  disks[0][layout.measure()[0].seal_offset(each(3, 4))] = 0
  found = read_file(disks)
  expect found is none or found == undamaged
}

test "nor does a tag that's zeroed along with its seal" {
  var volume = Volume.format(1)
  volume.save("/file", all_a)
  Devices.fail_after(13)
  expect volume.save("/file", all_b) fails DeviceFailure(_)
  Devices.cut_power(0)
  expect read_file(images()) == all_b

  place = layout.measure()[0]
  block = each(u32(3), 4)
  Devices.wipe(0, place.seal_offset(block), 1)
  Devices.wipe(0, place.tag_offset(block), tag_size)
  expect read_file(images()) is none
}

test "nor does an older image of one of the file's disks" with Devices = rack_of([10, 10]) {
  var volume = Volume.format(1)
  _ = volume.set_rule("/", only([1]))
  volume.save("/file", all_a)
  earlier = raw_bytes(1)
  volume.save("/file", all_b)

  // This takes the entry and the first block to device 0, and leaves the second on device 1.
  _ = volume.set_rule("/", only([0]))
  volume.write_at("/file", 0, "c")
  expect read_file([raw_bytes(0), earlier]) is none
}

// Makes any kind of change to /file, which stays between 1 byte and 6 blocks. Some blocks are
// blank.
fn change_file(edit volume: Volume, edit rng: Rng) {
  byte = if rng.chance(0.2) { u8(0) } else { u8(rng.between(1, 255)) }
  bytes = List.filled(rng.between(1, 3) * block_size - rng.below(2), byte)
  offset = rng.below(7) * block_size / 2
  match rng.below(4) {
    0 => volume.save("/file", bytes)
    1 => volume.resize("/file", offset + 1)
    else => volume.write_at("/file", offset, bytes)
  }
}

// Leaves the file's entry as an earlier package would have written it.
fn drop_fingerprint() {
  journal.recover(layout.measure())
  (slot, saved) = (slot_of("file"), entry_of("file"))
  :file(file) = saved.body else panic("it's a file")
  earlier = Entry { ..saved, body: :file(FileState { ..file, fingerprint: none }) }
  Devices.write(slot.device, slot.offset, earlier.encode())
}

test "a file from an earlier package can be changed, and has a fingerprint once it's saved whole" {
  Volume.format(1).save("/file", all_a)
  drop_fingerprint()
  Volume.mount().write_at("/file", block_size, all_b)
  expect read_file(images()) == all_a[..block_size] + all_b

  Volume.mount().save("/file", all_b)
  expect entry_of("file").body is :file(file) and file.fingerprint is not none
}

test "a block whose tag is damaged can still be written over" {
  var volume = Volume.format(1)
  volume.save("/file", all_a)
  Devices.write(0, layout.measure()[0].tag_offset(1) + 16, "!")
  volume.write_at("/file", block_size, all_b)
  expect read_file(images()) == all_a[..block_size] + all_b
}

test "whichever block is damaged after any interrupted change, a mount is refused or unaffected" (
  seed: u32,
) with Devices = rack_of([8, 8]) {
  set_time_limit(120s)
  var rng = random.new(seed), volume = Volume.format(1)
  volume.save("/file", all_a)
  for _ in 0..rng.below(4) { change_file(edit volume, edit rng) }
  Devices.fail_after(draw_point(edit rng, usual: 40))
  _ = change_file(edit volume, edit rng) succeeds
  Devices.cut_power(rng.below(1000))

  has_fingerprint = rng.chance(0.5)
  if not has_fingerprint { drop_fingerprint() }
  crashed = images()
  undamaged = read_file(crashed) else panic("a power cut is no damage")
  for device, place in layout.measure() {
    for block in 0..u32(place.block_count) {
      if crashed[device][place.seal_offset(block)] == 0 { continue }

      var disks = copy crashed
      disks[device][place.seal_offset(block)] = 0
      if has_fingerprint and rng.chance(0.5) {
        disks[device][place.tag_offset(block)..][..tag_size].fill(0)
      }

      found = read_file(disks)
      expect found is none or found == undamaged
    }
  }
}

test "whichever older image is put back, a file is one that was saved, or the mount is refused" (
  seed: u32,
) with Devices = rack_of([8, 8]) {
  set_time_limit(120s)
  var rng = random.new(seed), volume = Volume.format(1)
  volume.save("/file", all_a)
  var saved: List<List<u8>> = [all_a], backups: List<List<List<u8>>> = [images()]
  for _ in 0..8 {
    // An image that's saved before the next mount may hold a draft, which was never the file's.
    if rng.chance(0.3) { Devices.fail_after(draw_point(edit rng, usual: 20)) }
    is_changed = change_file(edit volume, edit rng) succeeds
    Devices.cut_power(rng.below(1000))
    backups.push(images())
    if not is_changed { volume = Volume.mount() }

    saved.push(volume.read("/file"))
    for backup in backups.last_items(4) {
      var disks = images()
      device = rng.below(2)
      disks[device] = backup[device]
      if read_file(disks) is some(found) { expect saved.has(found) }
    }
  }
}
