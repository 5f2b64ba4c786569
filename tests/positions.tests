// What a mount makes of the positions in a rack.

import homefs { Volume, device_size }
import ../devices { Devices }
import ./helpers { images, only, rack_of }

with Devices = rack_of([4, 4])

test "a mount doesn't even read a position that isn't one of the volume's devices" {
  var volume = Volume.format(1)
  volume.save("/songs", "waiata")
  stranger = each(
    List.filled(device_size(4), u8(7)),
    List.filled(100, u8(7)),
    copy Devices.image(0),
    copy Devices.image(1),
  )

  position = each(2, 5, 64)
  Devices.plug(position, stranger)
  volume = Volume.mount()
  expect volume.devices == only([0, 1]) and volume.read("/songs") == "waiata".bytes
  expect Devices.image(position) == stranger
  expect Devices.read.calls.all(call => call.args.device < 2)
  expect Devices.flush.calls.all(call => call.args.device < 2)
}

test "a mount needs each of the volume's devices, and a format needs every position" {
  _ = Volume.format(1)
  device = each(0, 1)
  disk = Devices.unplug(device)
  before = images()
  expect Volume.mount() fails :bad_size(device)
  expect Volume.format(2) fails :bad_size(device)
  expect images() == before

  Devices.plug(device, disk)
  expect Volume.mount() succeeds
}
