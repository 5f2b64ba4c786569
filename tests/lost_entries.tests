// Blocks that no entry leads to may be what a creation or a removal left, or may have lost their
// entry to damage. A mount has to wipe the first kind, and never the second.

import homefs { Damage, Volume, block_size }
import ../devices { Devices }
import ../disk/entry { slot_size }
import ../disk/layout
import ../disk/transit
import ./helpers { holders, mount_bytes, only, rack_of, raw_bytes, slot_of }
import ./interruptions { Interruption, finishes }

with Devices = rack_of([8])

const sector_size = 512

test "a zeroed sector in a directory fails the mount, and the file is whole once it's put back" {
  var volume = Volume.format(1)
  volume.make_folder("/iwi")
  volume.save("/iwi/songs", "waiata")
  start = slot_of("songs").offset
  sector = copy raw_bytes(0)[start..][..sector_size]

  Devices.wipe(0, start, sector_size)
  for _ in 0..2 { expect Volume.mount() fails Damage.inconsistent }
  expect holders("waiata") == [0] and volume.read("/iwi/songs") == "waiata".bytes

  Devices.write(0, start, sector)
  expect Volume.mount().read("/iwi/songs") == "waiata".bytes
}

test "a folder whose entry is zeroed fails the mount, even if it holds only a name" {
  var volume = Volume.format(1)
  volume.make_folder("/iwi")
  volume.make_folder("/iwi/songs")
  volume.save("/iwi/songs/waiata", "")

  Devices.wipe(0, slot_of("songs").offset, sector_size)
  expect Volume.mount() fails Damage.inconsistent
  expect holders("waiata") == [0]
}

test "a lost entry is noticed even if its blocks are blank and have lost their seals" {
  var volume = Volume.format(1)
  volume.save("/empty", "")  // This puts the directory in the first block.
  volume.save("/songs", List.filled(block_size, u8(0)))

  Devices.wipe(0, slot_of("songs").offset, slot_size)
  Devices.wipe(0, layout.measure()[0].seal_offset(1), 1)
  expect Volume.mount() fails Damage.inconsistent
}

test "an entry that's lost in the middle of its own change isn't taken for a removal" {
  is_removal = each(false, true)
  var volume = Volume.format(1)
  if is_removal { volume.save("/songs", "waiata") }
  _ = with Devices = Interruption {} {
    finishes(() => {
      if is_removal { volume.remove("/songs") } else { volume.save("/songs", "waiata") }
    })
  }

  Devices.cut_power(each(0..3))
  image = raw_bytes(0)
  is_kept = not Volume.mount().list("/").is_empty()
  if not is_kept { return }

  // Had the entry been lost before that mount, only the journal could have brought it back.
  slot = slot_of("songs")
  Devices.write(0, 0, image)
  Devices.wipe(0, slot.offset, slot_size)
  { _ = Volume.mount() } catch Damage(_) {}
  expect holders("waiata") == [0]
}

test "a save or a stalled removal that's interrupted leaves the file whole or wiped"
    with Devices = rack_of([8, 8, 1]) {
  is_removal = each(false, true)
  contents = "waiata".repeat(block_size / 4)
  var volume = Volume.format(1)
  volume.make_folder("/iwi", only([1]))
  volume.make_folder("/full", only([2]))
  volume.save("/full/filler", "")
  if is_removal {
    volume.save("/iwi/songs", contents)
    expect volume.set_rule("/iwi", only([2])) == :stalled(3)
  }

  forbidden = only([0, if is_removal { 1 } else { 2 }]).list()
  written = forbidden.sum(device => Devices.bytes_written(device))
  has_returned = with Devices = Interruption {} {
    finishes(() => {
      if is_removal { volume.remove("/iwi/songs") } else { volume.save("/iwi/songs", contents) }
    })
  }

  Devices.cut_power(each(0..4))
  volume = Volume.mount()
  expect transit.entries(layout.measure()).is_empty()
  is_gone = volume.list("/iwi").is_empty()
  if is_gone {
    expect holders("songs") == [] and holders("waiata") == []
  } else {
    expect volume.read("/iwi/songs") == contents.bytes
  }

  expect forbidden.sum(device => Devices.bytes_written(device)) == written + mount_bytes
  if has_returned { expect is_gone == is_removal }
}
