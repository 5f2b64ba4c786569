import homefs { BadDevices, Damage, Volume }
import ../devices { Devices, Standing }
import ../disk/entry { slot_size }
import ../disk/layout { roster_offset }
import ./helpers { filling, holders, images, listing, only, rack_of, raw_bytes }

with Devices = rack_of([10, 10])

fn volume_with_reserved_songs() -> Volume {
  var volume = Volume.format(1)
  expect volume.set_standing(1, :reserved) == :done
  volume.make_folder("/iwi", only([1]))
  volume.make_folder("/iwi/inner")
  volume.save("/iwi/inner/songs", "waiata")
  volume
}

test "a folder that leaves its rule behind has to leave a reserved device too" {
  var volume = volume_with_reserved_songs()
  expect volume.move("/iwi/inner", "/inner") == :pending(2)

  extents = volume.audit().map(report => copy report.extents)
  expect volume.set_standing(1, :shared) == :done
  expect volume.audit().map(report => copy report.extents) == extents

  expect volume.set_standing(1, :reserved) == :pending(2)
  expect volume.relocate() == :done and holders("waiata") == [0] and holders("songs") == [0]
  expect listing(volume)[1] == (1, :reserved, 1, 9) and volume.audit("/iwi")[0].blocks_on(1) == 1
}

test "a rule reaches a reserved device from inside open folders, unless one above leaves it out" {
  var volume = volume_with_reserved_songs()
  volume.make_folder("/open")
  volume.make_folder("/open/hapū", only([0, 1]))
  expect volume.info("/open").permitted == only([0])
  expect volume.info("/open/hapū").permitted == only([0, 1])

  // This leaves /open just what it was permitted, and yet it changes the folder inside.
  expect volume.set_rule("/open", only([0])) == :done
  expect volume.info("/open/hapū").permitted == only([0])
  expect volume.move("/iwi", "/open/iwi") fails :no_device_left
  expect volume.make_folder("/open/iwi", only([1])) fails :no_device_left
  expect volume.set_rule("/iwi", none) == :pending(3)
  expect Volume.mount().audit() == volume.audit()
}

test "a rule on the root opens a reserved device that it names to the folders that have no rule"
    with Devices = rack_of([10, 10, 10]) {
  var volume = Volume.format(1)
  for device in [1, 2] { _ = volume.set_standing(device, :reserved) }
  volume.make_folder("/open")
  expect volume.info("/open").permitted == only([0])

  expect volume.set_rule("/", only([0, 1])) == :done
  expect volume.info("/open").permitted == only([0, 1])
}

test "a standing is refused if it would leave any folder no device" {
  var volume = volume_with_reserved_songs()
  before = images()
  expect volume.set_standing(1, :retiring) fails :no_device_left
  expect volume.set_standing(0, each(:reserved, :retiring)) fails :no_device_left
  expect volume.set_standing(each(2, 63), :shared) fails :unknown_device
  expect images() == before and listing(volume) == [(0, :shared, 1, 9), (1, :reserved, 3, 7)]

  // With a rule on the root, no device has to be shared.
  _ = volume.set_rule("/", only([0, 1]))
  expect volume.set_standing(0, :reserved) == :done
  expect volume.set_rule("/", none) fails :no_device_left
}

test "any standing can change to any other on full devices, and outlasts a power cut" {
  var volume = Volume.format(1)
  volume.save("/filler", filling(19))
  device = each(0, 1)
  for standing in [each(Standing.all), each(Standing.all)] {
    expected = if standing == :shared { homefs.Progress.done } else { :stalled(10) }
    expect volume.set_standing(device, standing) == expected

    Devices.cut_power(0)
    volume = Volume.mount()
    expect listing(volume)[device] == (device, standing, 10, 0) and volume.progress() == expected
  }
}

test "the devices are listed without using any" {
  volume = volume_with_reserved_songs()
  Devices.fail_after(0)
  expect listing(volume) == [(0, :shared, 1, 9), (1, :reserved, 3, 7)]
}

test "a standing that's already so writes nothing, and leaves the format as it was" {
  var volume = Volume.format(1)
  before = images()
  expect volume.set_standing(1, :shared) == :done
  expect images() == before and raw_bytes(0).starts_with("homefs 2")
}

test "a format makes every device shared again" {
  _ = volume_with_reserved_songs()
  expect listing(Volume.format(1)) == [(0, :shared, 0, 10), (1, :shared, 0, 10)]
}

test "damage never makes a mount forget a standing" {
  _ = volume_with_reserved_songs()
  for bit in 0..8 {
    for offset in [7, roster_offset, roster_offset + 8, roster_offset + slot_size - 1] {
      byte = raw_bytes(0)[offset]
      Devices.write(0, offset, [byte ^ (u8(1) << bit)])
      if offset == 7 {
        expect Volume.mount() fails BadDevices.not_formatted(0)
      } else {
        expect Volume.mount() fails Damage.bad_bytes(0, roster_offset)
      }

      Devices.write(0, offset, [byte])
    }
  }

  Devices.wipe(0, roster_offset, slot_size)
  before = images()
  expect Volume.mount() fails Damage.bad_bytes(0, roster_offset)
  expect images() == before
}
