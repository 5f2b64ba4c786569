// Trees and relocations that are larger than any that the random histories build.

import homefs { Volume, block_size }
import ../devices { Devices }
import ./helpers { holders, only, rack_of }

with Devices = rack_of([800, 800, 800])

// A relocation copies this many blocks at a time.
const batch = 256

// Each block is different, so that two which changed places would be noticed.
fn numbered_blocks(count: Size) -> List<u8> {
  var bytes = List<u8>()
  for n in 0..count { bytes.extend("waiata {n}".pad_end(block_size)) }
  bytes
}

type Shape = wide | deep | bushy

// Fills /iwi, which is on device 0, with 150 folders that each have a file. Returns their paths.
fn grow_tree(edit volume: Volume, shape: Shape) -> List<Text> {
  volume.make_folder("/iwi", only([0]))
  var folders: List<Text> = [""]
  for n in 0..150 {
    outer = match shape {
      :wide => 0
      :deep => n
      :bushy => n / 3
    }

    folders.push("{folders[outer]}/hapū {n}")
    volume.make_folder("/iwi{folders[n + 1]}")
    volume.save("/iwi{folders[n + 1]}/songs", "waiata")
  }

  folders
}

test "a new rule reaches every part of a large folder" {
  var volume = Volume.format(1), top = "/iwi"
  folders = grow_tree(edit volume, each(Shape.all))
  blocks = 800 - volume.free_blocks(only([0])) - 1
  if each(true, false) {
    expect volume.set_rule("/iwi", only([1])) == :pending(blocks)
  } else {
    _ = volume.set_rule("/iwi", none)
    volume.make_folder("/home", only([1]))
    expect volume.move("/iwi", "/home/iwi") == :pending(blocks)
    top = "/home/iwi"
  }

  written = Devices.bytes_written(0) + Devices.bytes_written(2)
  for folder in folders[1..] {
    volume.append("{top}{folder}/songs", " tawhito")
    volume.save("{top}{folder}/stories", "pūrākau")
  }

  expect Devices.bytes_written(0) + Devices.bytes_written(2) == written
  expect volume.relocate() == :done
  expect ["hapū", "songs", "waiata", "stories", "pūrākau"].all(text => holders(text) == [1])
  expect volume.audit(top).size == 151 and volume.audit() == Volume.mount().audit()
}

test "a rule is refused if it leaves no device to any one folder of many" {
  var volume = Volume.format(1)
  folders = grow_tree(edit volume, each(Shape.all))
  _ = volume.set_rule("/iwi{folders[each(1, 75, 150)]}", only([0]))
  before = volume.audit()
  expect volume.set_rule("/iwi", only([1])) fails :no_device_left
  expect volume.audit() == before
}

test "a folder can't be moved into itself, however far down" {
  var volume = Volume.format(1)
  folders = grow_tree(edit volume, :deep)
  expect volume.move("/iwi", "/iwi{folders[150]}/in") fails :inside_itself
}

test "a relocation of several batches is done only when its last block has gone" {
  count = each(batch - 1, batch, batch + 1, 2 * batch, 700)
  contents = numbered_blocks(count - 1)
  var volume = Volume.format(1), left = count
  volume.make_folder("/iwi", only([0]))
  volume.save("/iwi/songs", contents)
  expect volume.set_rule("/iwi", only([1])) == :pending(count)

  step = each(batch, batch + 1, 1000)
  while left > step {
    left -= step
    expect volume.relocate(step) == :pending(left)
    expect volume.audit("/iwi")[0].misplaced_blocks() == left
  }

  expect volume.relocate(step) == :done
  expect holders("waiata") == [1] and holders("songs") == [1]
  expect Volume.mount().read("/iwi/songs") == contents
}

test "a relocation of several batches fills one device after another, and then stalls"
    with Devices = rack_of([800, 300, 290]) {
  contents = numbered_blocks(699)
  var volume = Volume.format(1)
  volume.make_folder("/iwi", only([0]))
  volume.save("/iwi/songs", contents)
  _ = volume.set_rule("/iwi", only([1, 2]))
  expect volume.relocate() == :stalled(110)

  volume = Volume.mount()
  expect volume.progress() == :stalled(110)
  expect volume.read("/iwi/songs") == contents

  volume.remove("/iwi/songs")
  expect volume.relocate() == :done and holders("waiata") == []
}
