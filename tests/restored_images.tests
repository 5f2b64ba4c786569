// One disk may be restored from an image that's older than the others.

import homefs { Damage, Volume }
import ../devices { Devices }
import ../simulator { Rack }
import ./helpers { images, only, rack_of }

test "a withdrawn file doesn't come back in a folder that was made later"
    with Devices = rack_of([10, 10]) {
  var volume = Volume.format(1)
  volume.make_folder("/iwi", only([1]))
  volume.save("/iwi/karakia", "waiata")
  earlier = images()
  _ = volume.remove_all("/iwi")
  volume = Volume.mount()
  volume.make_folder("/open")
  later = images()

  with Devices = Rack.from_images([later[0], earlier[1]]) {
    expect Volume.mount() fails Damage(_)
    expect images() == [later[0], earlier[1]]
  }

  with Devices = Rack.from_images(later) { expect Volume.mount().list("/open").is_empty() }
  with Devices = Rack.from_images(earlier) {
    expect Volume.mount().read("/iwi/karakia") == "waiata".bytes
  }
}
