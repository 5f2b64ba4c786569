// A folder that leaves the tree with things still in it has one entry in transit for all of them.
// A mount has to wipe everything below that entry, and nothing else.

import homefs { Damage, Removed, Volume, block_size }
import ../devices { Devices }
import ../disk/disks
import ../disk/entry { Entry, name_at, slot_size }
import ../disk/transit
import ./helpers {
  entry_of, holders, images, is_blank_past_label, listing, only, rack_of, raw_bytes, slot_of,
}
import ./interruptions { Interruption, finishes }

with Devices = rack_of([8, 8, 8])

const prayers = "karakia".repeat(block_size / 4)
const removed_texts: List<Text> = ["iwi", "songs", "waiata", "tapu", "later", "prayers", "karakia"]

// /iwi has blocks on every device, and those on device 1 are waiting to be relocated.
fn sample() -> Volume {
  var volume = Volume.format(1)
  _ = volume.set_rule("/", only([0]))
  volume.save("/news", "pānui")
  _ = volume.set_rule("/", none)
  volume.make_folder("/iwi", only([1, 2]))
  volume.make_folder("/iwi/tapu", only([1]))
  volume.make_folder("/iwi/tapu/later")
  volume.save("/iwi/tapu/prayers", prayers)
  _ = volume.set_rule("/iwi", none)
  _ = volume.set_rule("/iwi/tapu", only([2]))
  _ = volume.set_rule("/iwi", only([0, 2]))
  volume.save("/iwi/songs", "waiata")
  expect volume.progress() is :pending(_) and listing(volume).all(device => device.2 > 0)
  volume
}

// Leaves the devices as if the power had failed as soon as /iwi was out of the tree.
fn take_out_iwi() {
  (id, slot) = (entry_of("iwi").id, slot_of("iwi"))
  _ = transit.begin_removal(disks.as_found(), only([0]), id, slot, has_children: true)
}

fn expect_only_news(volume: Volume) {
  expect volume.list("/").size == 1 and volume.read("/news") == "pānui".bytes
  expect listing(volume) == [(0, :shared, 2, 6), (1, :shared, 0, 8), (2, :shared, 0, 8)]
  expect volume.progress() == :done and removed_texts.all(text => holders(text) == [])
  expect is_blank_past_label(raw_bytes(1)) and is_blank_past_label(raw_bytes(2))
}

test "a mount wipes all that's below a folder in transit, even if it's interrupted at any call" {
  _ = sample()
  take_out_iwi()
  var interruption = Interruption {}
  _ = with Devices = edit interruption {
    finishes(() => { _ = Volume.mount() })
  }

  if each(none, 0, 1, 2, 3) is some(loss) { Devices.cut_power(loss + interruption.working_calls) }
  expect_only_news(Volume.mount())
}

test "a removal that's interrupted at any call leaves the whole folder, or none of it" {
  var volume = sample(), interruption = Interruption {}
  before = volume.audit()
  written = Devices.bytes_written(1) + Devices.bytes_written(2)
  has_returned = with Devices = edit interruption {
    finishes(() => { _ = volume.remove_all("/iwi") })
  }

  if each(none, 0, 1, 2, 3) is some(loss) { Devices.cut_power(loss + interruption.working_calls) }
  volume = Volume.mount()
  if volume.info("/iwi") succeeds {
    expect not has_returned and volume.audit() == before
    expect volume.read("/iwi/songs") == "waiata".bytes and volume.list("/iwi/tapu").size == 2
    expect volume.read("/iwi/tapu/prayers") == prayers.bytes
    expect volume.remove_all("/iwi") == Removed { files: 2, folders: 3, blocks: 5 }
  }

  expect_only_news(volume)
  expect Devices.bytes_written(1) + Devices.bytes_written(2) == written
}

test "an interrupted removal of a file never reads its contents as a directory" {
  var volume = sample()
  slot = slot_of("news")
  volume.save("/forgery", entry_of("news").encode())
  _ = with Devices = Interruption {} {
    finishes(() => { _ = volume.remove_all("/forgery") })
  }

  Devices.wipe(slot.device, slot.offset, slot_size)
  expect Volume.mount() fails Damage.inconsistent
  expect holders("pānui") == [0]
}

test "a lost entry isn't taken for part of a removal, even if a removed file has a copy of it" {
  var volume = sample()
  volume.save("/stories", "pūrākau")
  slot = slot_of("stories")
  volume.save("/iwi/forgery", entry_of("stories").encode())
  take_out_iwi()

  Devices.wipe(slot.device, slot.offset, slot_size)
  damaged = images()
  expect Volume.mount() fails Damage.inconsistent
  expect images() == damaged
}

test "damage below a folder in transit fails the mount, which wipes nothing" {
  _ = sample()
  take_out_iwi()
  slot = slot_of(each("tapu", "prayers"))
  if each(true, false) {
    Devices.wipe(slot.device, slot.offset, slot_size)
  } else {
    Devices.write(slot.device, slot.offset + name_at, "?")
  }

  damaged = images()
  expect Volume.mount() fails Damage(_)
  expect images() == damaged
}

test "a mount isn't led in circles or into the tree by the entries below a folder in transit" {
  _ = sample()
  forged = Entry {
    id: each(0, entry_of("iwi").id, entry_of("news").id),
    name: "a",
    body: :folder(none),
  }

  slot = slot_of("later")
  take_out_iwi()
  Devices.write(slot.device, slot.offset, forged.encode())
  expect_only_news(Volume.mount())
}
