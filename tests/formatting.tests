import homefs { BadDevices, Volume }
import ../devices { DeviceFailure, Devices }
import ./helpers { holders, only, rack_of }

with Devices = rack_of(List.filled(each(1, 2), 3))

test "an interrupted format leaves the old volume whole, an empty one, or none" {
  var earlier = Volume.format(1), has_returned = false
  earlier.make_folder("/iwi", only([Devices.sizes().size - 1]))
  earlier.save("/iwi/songs", "waiata")

  Devices.fail_after(each(0..32))
  {
    _ = Volume.format(1)
    has_returned = true
  } catch DeviceFailure(_) {}

  Devices.cut_power(each(0..6))
  volume = Volume.mount() catch BadDevices(problem) {
    expect problem is :not_formatted(_) and not has_returned
    return
  }

  if volume.list("/").is_empty() {
    expect holders("waiata") == [] and holders("songs") == []
  } else {
    expect not has_returned and volume.read("/iwi/songs") == "waiata".bytes
  }
}
