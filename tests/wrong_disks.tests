// A disk may be put in the wrong position while a volume is mounted.

import homefs { Volume, block_size }
import ../devices { DeviceFailure, Devices }
import ./helpers { blank_disk, holders, images, only, rack_of, raw_bytes, volume_with_songs }

with Devices = rack_of([10, 10, 10])

fn volume_of_two_communities() -> Volume {
  var volume = Volume.format(1)
  volume.make_folder("/open", only([0]))
  volume.make_folder("/iwi", only([1]))
  volume.make_folder("/hapu", only([2]))
  volume.save("/iwi/karakia", "waiata")
  volume.save("/hapu/pepeha", "maunga")
  volume
}

test "two disks in each other's positions are neither read nor written" {
  var volume = volume_of_two_communities()
  (iwi, hapu) = (Devices.unplug(1), Devices.unplug(2))
  Devices.plug(1, hapu)
  Devices.plug(2, iwi)
  expect volume.read("/iwi/karakia") fails DeviceFailure { device: 1 }
  expect volume.save("/iwi/second", "tapu") fails DeviceFailure { device: 1 }
  expect Devices.unplug(1) == hapu and Devices.unplug(2) == iwi

  Devices.plug(1, iwi)
  Devices.plug(2, hapu)
  volume = Volume.mount()
  expect volume.list("/iwi").map(info => info.name) == ["karakia"]
  expect volume.read("/iwi/karakia") == "waiata".bytes
  expect volume.read("/hapu/pepeha") == "maunga".bytes
}

test "a relocation doesn't finish by way of a blank disk, which other folders don't need" {
  var volume = volume_of_two_communities()
  expect volume.set_rule("/iwi", only([2])) == :pending(2)
  real = Devices.unplug(1)
  Devices.plug(1, blank_disk(10))
  volume.save("/open/news", "news")
  expect volume.read("/open/news") == "news".bytes
  expect volume.relocate() fails DeviceFailure { device: 1 }
  expect Devices.unplug(1) == blank_disk(10)

  Devices.plug(1, real)
  volume = Volume.mount()
  expect volume.relocate() == :done
  expect volume.read("/iwi/karakia") == "waiata".bytes and holders("waiata") == [2]
}

test "nor does a removal" {
  var volume = volume_of_two_communities()
  real = Devices.unplug(1)
  Devices.plug(1, blank_disk(10))
  expect volume.remove_all("/iwi") fails DeviceFailure { device: 1 }
  expect Devices.unplug(1) == blank_disk(10)

  Devices.plug(1, real)
  volume = Volume.mount()
  expect if volume.info("/iwi") succeeds {
    volume.read("/iwi/karakia") == "waiata".bytes
  } else {
    holders("karakia") == [] and holders("waiata") == []
  }
}

test "cutting a file short doesn't take its blocks' versions from another disk" {
  var volume = Volume.format(1)
  volume.make_folder("/iwi", only([1]))
  volume.make_folder("/hapu", only([2]))
  volume.save("/iwi/songs", "a".repeat(8192))
  expect volume.move("/iwi/songs", "/songs") == :done
  expect holders("songs") == [0] and holders("aaaa") == [1]
  volume.save("/hapu/pepeha", "b".repeat(8192))
  volume.save("/hapu/pepeha", "c".repeat(8192))

  real = Devices.unplug(1)
  Devices.plug(1, raw_bytes(2))
  before = images()
  expect volume.resize("/songs", 4096) fails DeviceFailure { device: 1 }
  expect images() == before

  _ = Devices.unplug(1)
  Devices.plug(1, real)
  expect Volume.mount().read("/songs") == "a".repeat(8192).bytes
}

test "another disk in position 0 stops the volume, but only until its own is back"
    with Devices = rack_of([10, 10]) {
  var volume = volume_with_songs(1)
  real = Devices.unplug(0)
  Devices.plug(0, blank_disk(10))
  before = images()
  expect volume.read("/iwi/songs") fails :needs_mount
  expect volume.save("/iwi/new", "haka") fails :needs_mount
  expect images() == before

  _ = Devices.unplug(0)
  Devices.plug(0, real)
  expect volume.read("/iwi/songs") == "waiata".bytes
  volume.save("/iwi/new", "haka")
  expect volume.read("/iwi/new") == "haka".bytes
}

test "a disk that has been cut short, though it has its label, fails the change that runs past it" {
  var volume = volume_of_two_communities()
  Devices.plug(1, copy Devices.unplug(1)[..2 * block_size])
  if each(true, false) {
    expect volume.save("/iwi/second", "tapu") fails DeviceFailure { device: 1 }
  } else {
    expect volume.remove("/iwi/karakia") fails DeviceFailure { device: 1 }
  }
}
