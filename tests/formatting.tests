import homefs { BadDevices, Volume }
import ../devices { DeviceFailure, Devices }
import ./helpers { holders, only, rack_of, raw_bytes }

with Devices = rack_of(List.filled(each(1, 2), 3))

test "an interrupted format leaves the old volume whole, an empty one, or none" {
  var earlier = Volume.format(1), has_returned = false
  earlier.make_folder("/iwi", only([Devices.sizes().size - 1]))
  earlier.save("/iwi/songs", "waiata")

  Devices.fail_after(each(0..54))
  {
    _ = Volume.format(1)
    has_returned = true
  } catch DeviceFailure(_) {}

  Devices.cut_power(each(0..6))

  // If the older volume still works, then nothing of its has been wiped.
  is_running = earlier.read("/iwi/songs") succeeds
  volume = Volume.mount() catch BadDevices(problem) {
    expect problem is :not_formatted(_) and not has_returned and not is_running
    return
  }

  if volume.list("/").is_empty() {
    expect holders("waiata") == [] and holders("songs") == [] and not is_running
  } else {
    expect not has_returned and volume.read("/iwi/songs") == "waiata".bytes
  }
}

test "a format leaves nothing of what the devices held, even where it counts the mounts" {
  _ = Volume.format(1)
  images = List.filled_by(Devices.sizes().size, device => raw_bytes(device))
  for device, image in images { Devices.write(device, 0, List.filled(image.size, u8(7))) }

  _ = Volume.format(1)
  for device, image in images { expect raw_bytes(device) == image }
}
