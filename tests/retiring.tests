// Retiring a device, and removing it.

import homefs { BadDevices, Volume, device_size }
import ../devices { Devices }
import ../disk/layout { label_size }
import ../disk/records { is_blank }
import ../simulator { Rack }
import ./helpers {
  blank_disk, filling, holders, images, listing, only, rack_of, raw_bytes, used_disk,
  volume_with_songs,
}

with Devices = rack_of([10, 10])

// /iwi has 4 blocks on device 1.
fn reserve_device_1_for_iwi() -> Volume {
  var volume = volume_with_songs(1, filling(3))
  expect volume.set_standing(1, :reserved) == :done
  expect volume.set_standing(1, :retiring) fails :no_device_left
  volume
}

fn give_iwi_device_2(edit volume: Volume) {
  expect volume.join(:reserved) == 2
  expect volume.set_rule("/iwi", only([1, 2])) == :done
}

fn replace_device_1(edit volume: Volume) {
  give_iwi_device_2(edit volume)
  expect volume.remove_device(1) fails :not_retiring
  expect volume.set_standing(1, :retiring) == :pending(4)
  expect volume.remove_device(1) fails :holds_blocks

  written = Devices.bytes_written(1)
  volume.save("/iwi/stories", "pūrākau")
  expect volume.relocate() == :done
  volume.remove_device(1)
  expect Devices.bytes_written(1) == written
}

fn expect_both_files(volume: Volume) {
  expect volume.read("/iwi/songs") == filling(3) and volume.read("/iwi/stories") == "pūrākau".bytes
  expect volume.info("/iwi").kind == :folder(only([1, 2]))
  expect volume.info("/iwi").permitted == only([2])
}

test "a community replaces its disk, and the old one is left blank" {
  var volume = reserve_device_1_for_iwi()
  Devices.plug(2, used_disk(10))
  replace_device_1(edit volume)
  Devices.cut_power(each(0..3))
  expect Devices.unplug(1) == blank_disk(10)

  if each(false, true) { volume = Volume.mount() }
  expect listing(volume) == [(0, :shared, 1, 9), (2, :reserved, 5, 5)]
  expect volume.devices == only([0, 2]) and volume.free_blocks(only([1])) == 0
  expect_both_files(volume)
}

fn expect_number_1_unused(edit volume: Volume) {
  expect_both_files(volume)
  expect listing(volume) == [(0, :shared, 1, 9), (2, :reserved, 5, 5), (3, :shared, 0, 10)]
  expect volume.save("/iwi/large", filling(6)) fails :no_space
  expect volume.set_rule("/iwi", only([1])) fails :no_device_left
  expect volume.set_rule("/iwi", only([2, 4])) fails :unknown_device
  expect volume.set_standing(1, :shared) fails :unknown_device
  expect volume.remove_device(each(1, 4)) fails :unknown_device
}

test "a removed number never comes back, though its disk may" {
  var volume = reserve_device_1_for_iwi()
  Devices.plug(2, used_disk(10))
  earlier = raw_bytes(1)
  replace_device_1(edit volume)
  Devices.plug(3, Devices.unplug(1))
  volume = Volume.mount()
  expect volume.join(:shared) == 3
  expect_number_1_unused(edit volume)

  Devices.plug(1, earlier)
  volume = Volume.mount()
  expect_number_1_unused(edit volume)
  expect Devices.image(1) == earlier

  disk = Devices.unplug(2)
  before = images()
  expect Volume.mount() fails BadDevices.bad_size(2)
  expect images() == before
  Devices.plug(2, disk)
  expect Volume.mount() succeeds
}

test "a copy of a removed device is refused until its label is wiped, and then joins as a new one" {
  var volume = reserve_device_1_for_iwi()
  Devices.plug(2, used_disk(10))
  Devices.plug(3, raw_bytes(1))
  replace_device_1(edit volume)
  expect volume.join(:shared) fails :foreign_device and holders("songs") == [2, 3]

  Devices.wipe(3, 0, label_size)
  expect volume.join(:shared) == 3 and holders("songs") == [2]
}

test "a new rule may name a removed number, and relocations go round the gap" {
  var volume = reserve_device_1_for_iwi()
  Devices.plug(2, used_disk(10))
  replace_device_1(edit volume)
  volume.make_folder("/hapū", only([0, 1]))
  volume.save("/hapū/chants", "karakia")
  expect volume.set_rule("/hapū", only([1, 2])) == :pending(2)
  expect volume.relocate() == :done and holders("karakia") == [2]
}

test "a retirement may stall and be called off, and device 0 may retire but not leave" {
  var volume = reserve_device_1_for_iwi()
  Devices.plug(2, used_disk(2))
  give_iwi_device_2(edit volume)
  expect volume.set_standing(1, :retiring) == :pending(4) and volume.relocate() == :stalled(2)
  volume = Volume.mount()
  expect volume.progress() == :stalled(2)

  expect volume.set_standing(1, :reserved) == :done
  expect "{volume.audit("/iwi")[0]}" == "/iwi may be on [1, 2], 2 blocks on 1, 2 blocks on 2"

  expect volume.set_standing(1, :shared) == :done
  expect volume.set_standing(0, :retiring) == :pending(1)
  expect volume.relocate() == :done and holders("iwi") == [1]
  expect volume.remove_device(0) fails :is_device_zero
  expect listing(Volume.mount())[0] == (0, :retiring, 0, 10)
}

test "a device can be removed while another relocation is stalled on full devices"
    with Devices = rack_of([2, 2, 2]) {
  var volume = Volume.format(1)
  _ = volume.set_standing(2, :retiring)
  volume.save("/filler", filling(3))
  expect volume.set_standing(1, :retiring) == :stalled(2)

  volume.remove_device(2)
  expect volume.progress() == :stalled(2) and Volume.mount().progress() == :stalled(2)
}

test "a removal wipes even the bytes that no block accounts for"
    with Devices = Rack.new([device_size(1), device_size(1) + 100]) {
  var volume = Volume.format(1)
  _ = volume.set_standing(1, :retiring)
  for offset in [100, device_size(1) - 1, device_size(1) + 99] { Devices.write(1, offset, "!") }
  Devices.flush(1)

  volume.remove_device(1)
  expect is_blank(Devices.image(1))
}

test "a removal doesn't pass over a disk that was pulled too soon, or wipe one in its place" {
  var volume = Volume.format(1)
  _ = volume.set_standing(1, :retiring)
  disk = Devices.unplug(1)
  expect volume.remove_device(1) fails BadDevices.bad_size(1)

  Devices.plug(1, used_disk(10))
  expect volume.remove_device(1) fails BadDevices.not_formatted(1)
  expect Devices.unplug(1) == used_disk(10)

  // This one's label differs only in its size.
  other = with Devices = rack_of([10, 11]) {
    _ = Volume.format(1)
    raw_bytes(1)
  }

  Devices.plug(1, other)
  expect volume.remove_device(1) fails BadDevices.out_of_place(1)
  expect Devices.unplug(1) == other

  Devices.plug(1, disk)
  expect volume.remove_device(1) succeeds
}

test "nor does it wipe an image from an earlier format, or its own disk at another size" {
  _ = Volume.format(1)
  earlier = raw_bytes(1)
  var volume = Volume.format(1)
  _ = volume.set_standing(1, :retiring)
  grown = Devices.unplug(1) + used_disk(1)

  (disk, problem) = each((earlier, BadDevices.out_of_place(1)), (grown, BadDevices.bad_size(1)))
  Devices.plug(1, disk)
  expect volume.remove_device(1) fails BadDevices(problem)
  expect Devices.image(1) == disk
}

test "a volume that has used all 64 numbers takes no more, even after a removal"
    with Devices = rack_of(List.filled(64, 1)) {
  var volume = Volume.format(1)
  device = each(1, 63)
  _ = volume.set_standing(device, :retiring)
  volume.remove_device(device)

  Devices.plug(64, used_disk(1))
  before = images()
  expect volume.join(:shared) fails :no_number_left
  expect images() == before
  expect Volume.mount().list_devices().size == 63 and Devices.image(64) == used_disk(1)
}
