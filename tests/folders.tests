import homefs { Info, Volume }
import ../devices { DeviceFailure, Devices }
import ./helpers { holders, listing, only, rack_of }

with Devices = rack_of([8, 8, 8])

test "folders and their rules are still there after a mount" {
  var volume = Volume.format(1)
  volume.make_folder("/iwi", only([0, 1]))
  volume.make_folder("/iwi/whānau", only([1, 2]))
  volume.make_folder("//iwi/hapū/")

  expected = [
    Info { name: "hapū", kind: :folder(none), permitted: only([0, 1]) },
    Info { name: "whānau", kind: :folder(only([1, 2])), permitted: only([1]) },
  ]

  expect volume.list("/iwi") == expected and Volume.mount().list("/iwi") == expected
  expect volume.info("/") == Info { name: "", kind: :folder(none), permitted: only([0, 1, 2]) }
}

test "inner names stay on the permitted devices, and are wiped when they're removed" {
  var volume = Volume.format(1)
  volume.make_folder("/iwi", only([2]))
  written = Devices.bytes_written(0) + Devices.bytes_written(1)
  volume.make_folder("/iwi/whakapapa")
  expect holders("whakapapa") == [2]

  volume.remove("/iwi/whakapapa")
  expect holders("whakapapa") == []
  expect Devices.bytes_written(0) + Devices.bytes_written(1) == written
}

test "a directory fills its own devices and no others, and reuses its slots" {
  var volume = Volume.format(1)
  volume.make_folder("/iwi", only([2]))
  for n in 0..8 * 14 { volume.make_folder("/iwi/inner {n}") }
  expect volume.make_folder("/iwi/inner extra") fails :no_space
  expect holders("inner") == [2]

  volume.remove("/iwi/inner 50")
  volume = Volume.mount()
  volume.make_folder("/iwi/inner extra")
  expect volume.list("/iwi").size == 8 * 14
}

test "a directory keeps its blocks when it's emptied" with Devices = rack_of([10]) {
  var volume = Volume.format(1)
  for n in 0..15 { volume.save("/{n}", "") }
  for n in 0..15 { volume.remove("/{n}") }

  if each(false, true) { volume = Volume.mount() }
  expect volume.list("/").is_empty() and listing(volume) == [(0, :shared, 2, 8)]
}

test "bad paths and rules are refused" {
  var volume = Volume.format(1)
  volume.make_folder("/a", only([0]))
  volume.make_folder("/a/b")
  expect volume.make_folder(each("", "a", "/..", "/./c", "/" + "x".repeat(256))) fails :bad_path
  expect volume.info("a") fails :bad_path
  expect volume.make_folder("/") fails :is_root
  expect volume.make_folder("/a") fails :already_exists
  expect volume.make_folder("/c/d") fails :not_found
  expect volume.make_folder("/c", only([0, 3])) fails :unknown_device
  expect volume.make_folder("/c", only([])) fails :no_device_left
  expect volume.make_folder("/a/c", only([1])) fails :no_device_left
  expect volume.remove("/") fails :is_root
  expect volume.remove("/a") fails :not_empty
  expect volume.remove("/c") fails :not_found
}

test "after a device fails in a change, the volume has to be mounted again" {
  var volume = Volume.format(1)
  Devices.fail_after(3)
  expect volume.make_folder("/a") fails DeviceFailure { device: 0 }

  Devices.reconnect()
  expect volume.list("/") fails :needs_mount
  expect volume.make_folder("/b") fails :needs_mount
  expect Volume.mount().free_blocks(volume.devices) == 24
}
