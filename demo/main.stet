// A whānau keeps its recordings on its own devices, and later withdraws them from one of those.

import homefs { Volume, block_size, device_size }
import ../devices { DeviceSet, Devices }
import ../simulator { Rack }

const marae = 0
const library = 1
const cloud = 2

fn print_audit(title: Str, volume: Volume) {
  Console.print(title)
  for report in volume.audit() { Console.print("  {report}") }
}

fn main() {
  var rack = Rack.new([device_size(16), device_size(32), device_size(1000)])
  Console.print("Device {marae} is at the marae, {library} at the library and {cloud} overseas.")

  with Devices = edit rack {
    var volume = Volume.format(1)
    volume.make_folder("/pānui")
    volume.save("/pānui/hui.txt", "Nau mai, haere mai")
    volume.make_folder("/whānau", DeviceSet.of([marae, library]))
    volume.save("/whānau/waiata.wav", "waiata..".repeat(10 * block_size / 8))
    print_audit("At first:", volume)

    volume.resize("/whānau/waiata.wav", 100 * block_size) catch e {
      Console.print("A longer recording is refused, though there's room overseas: {e}")
    }

    Console.print("The library is ruled out: {volume.set_rule("/whānau", DeviceSet.of([marae]))}")
    Console.print("After one step: {volume.relocate(max_blocks: 4)}")
  }

  rack.cut_power(seed: 1)
  with Devices = edit rack {
    var volume = Volume.mount()
    print_audit("After a power cut:", volume)
    Console.print("The relocation resumes: {volume.relocate()}")
    print_audit("In the end:", volume)
  }

  for device in [marae, library, cloud] {
    is_there = rack.image(device).contains("waiata")
    Console.print("Device {device} has {if is_there { "the" } else { "no trace of the" }} waiata.")
  }
}
