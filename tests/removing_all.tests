// Removing a folder with everything in it.

import homefs { Removed, Volume }
import ../devices { Devices }
import ./helpers { blocks_of, filling, holders, images, listing, only, rack_of }

with Devices = rack_of([20, 20])

const iwi_texts: List<Text> = [
  "iwi", "songs", "notes", "later", "tapu", "karakia", "waiata", "inoi",
]

fn used(volume: Volume) -> List<Int> { listing(volume).map(device => device.2) }

fn sample() -> Volume {
  var volume = Volume.format(1)
  _ = volume.set_standing(1, :reserved)
  volume.make_folder("/iwi", only([1]))
  volume.save("/iwi/songs", blocks_of("waiata", 3))
  volume.save("/iwi/notes", "")
  volume.make_folder("/iwi/later")
  volume.make_folder("/iwi/tapu")
  volume.save("/iwi/tapu/karakia", blocks_of("inoi", 2))
  volume.make_folder("/open")
  volume.save("/open/news", "pānui")
  expect used(volume) == [3, 7]
  volume
}

fn expect_only_open(volume: Volume) {
  expect used(volume) == [3, 0] and iwi_texts.all(text => holders(text) == [])
  expect volume.list("/").map(info => info.name) == ["open"]
  expect volume.audit().map(report => report.path) == ["/", "/open"]
  expect volume.read("/open/news") == "pānui".bytes
}

test "a folder goes with everything in it, and leaves no trace" {
  var volume = sample()
  written = Devices.bytes_written(1)
  expect volume.remove_all("/iwi") == Removed { files: 3, folders: 3, blocks: 7 }
  expect Devices.bytes_written(1) == written

  Devices.cut_power(each(0..3))
  expect_only_open(volume)
  expect_only_open(Volume.mount())
}

test "a file, an empty folder and a directory of two blocks are each counted" {
  var volume = sample()
  expect volume.remove_all("/iwi/songs") == Removed { files: 1, folders: 0, blocks: 3 }
  expect volume.remove_all("/iwi/later") == Removed { files: 0, folders: 1, blocks: 0 }

  volume.make_folder("/iwi/many")
  for n in 0..15 { volume.save("/iwi/many/{n}", "") }
  expect volume.remove_all("/iwi/many") == Removed { files: 15, folders: 1, blocks: 2 }
  expect Volume.mount().list("/iwi").map(info => info.name) == ["notes", "tapu"]
}

test "it's refused as any removal is, and then changes no byte" {
  var volume = sample()
  before = images()
  expect volume.remove_all("/") fails :is_root
  expect volume.remove_all("/missing") fails :not_found
  expect volume.remove_all("/open/news/x") fails :not_a_folder
  expect volume.remove_all("/open/..") fails :bad_path
  expect volume.remove("/iwi") fails :not_empty
  expect images() == before

  _ = Volume.mount()
  mounted = images()
  expect volume.remove_all(each("/iwi", "/", "/missing")) fails :needs_mount
  expect images() == mounted
}

test "what has been moved out stays, though its blocks haven't moved yet" {
  var volume = sample()
  expect volume.move("/iwi/tapu", "/tapu") == :pending(3)
  expect volume.remove_all("/iwi") == Removed { files: 2, folders: 2, blocks: 4 }

  if each(false, true) { volume = Volume.mount() }
  expect volume.progress() == :pending(3)
  expect volume.read("/tapu/karakia") == blocks_of("inoi", 2).bytes
}

test "a folder that takes a removed one's name has nothing of it" {
  var volume = sample()
  _ = volume.remove_all("/iwi")
  expect volume.remove_all("/iwi") fails :not_found

  volume.make_folder("/iwi")
  if each(false, true) { volume = Volume.mount() }
  expect volume.list("/iwi").is_empty() and volume.info("/iwi").permitted == only([0])
}

test "it needs no room, and ends a relocation that had stalled" with Devices = rack_of([2, 4]) {
  var volume = Volume.format(1)
  _ = volume.set_standing(1, :reserved)
  volume.save("/news", filling(1))
  volume.make_folder("/iwi", only([1]))
  volume.save("/iwi/songs", filling(3))
  expect volume.free_blocks(volume.devices) == 0
  expect volume.set_rule("/iwi", only([0])) == :stalled(4)
  expect volume.set_standing(1, :retiring) == :stalled(4)

  expect volume.remove_all("/iwi") == Removed { files: 1, folders: 1, blocks: 4 }
  expect volume.progress() == :done
  volume.remove_device(1)
  expect Volume.mount().read("/news") == filling(1)
}

test "a relocation doesn't count twice on the room that it frees"
    with Devices = rack_of([20, 1, 2, 2]) {
  var volume = Volume.format(1)
  for (path, device, blocks) in [("/old", 2, 1), ("/b", 3, 1), ("/c", 0, 2)] {
    volume.make_folder(path, only([device]))
    volume.save("{path}/songs", filling(blocks))
  }

  _ = volume.set_rule("/old", only([3]))
  _ = volume.set_rule("/b", only([1, 2]))
  expect volume.set_rule("/c", only([2, 3])) == :pending(7)
  expect volume.remove_all("/old") == Removed { files: 1, folders: 1, blocks: 2 }
  expect volume.progress() == :pending(5)

  if each(true, false) {
    expect volume.relocate() == :done
  } else {
    for left in reverse 1..5 { expect volume.relocate(1) == :pending(left) }
    expect volume.relocate(1) == :done
  }

  expect used(volume) == [1, 1, 2, 2]
}

test "a file that's saved and then removed leaves every byte as it was, without a mount"
    with Devices = rack_of([10, 10]) {
  var volume = Volume.format(1)
  volume.make_folder("/iwi", only([1]))
  volume.save("/iwi/notes", "")
  before = images()

  volume.save("/iwi/songs", "waiata")
  if each(true, false) { volume.remove("/iwi/songs") } else { _ = volume.remove_all("/iwi/songs") }
  expect images() == before
}

test "two spellings of a macron make two folders, and only the one that's named goes"
    with Devices = rack_of([10, 10]) {
  (composed, decomposed) = ("/wh\u{101}nau", "/wha\u{304}nau")
  var volume = Volume.format(1)
  volume.make_folder(composed, only([1]))
  volume.make_folder(decomposed)
  volume.save("{decomposed}/songs", "waiata")
  expect volume.list("/").map(info => info.kind is :folder(_)) == [true, true]

  expect volume.remove_all(composed) == Removed { files: 0, folders: 1, blocks: 0 }
  expect volume.read("{decomposed}/songs") == "waiata".bytes
}
