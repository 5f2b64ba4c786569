// While a file is being changed, the devices hold blocks of two versions of it.

import homefs { Damage, Volume, block_size }
import ../devices { Devices }
import ../disk/layout
import ../simulator { Rack }
import ./helpers { images, rack_of, raw_bytes }

with Devices = rack_of([10])

const all_a = List.filled(2 * block_size, u8('a'))
const all_b = List.filled(2 * block_size, u8('b'))

// Returns /f, or none if the mount is refused. That may replay the journal, but wipes no block.
fn mount_and_read(disks: List<List<u8>>) -> List<u8>? {
  with Devices = Rack.from_images(disks) {
    volume = Volume.mount() catch Damage(_) {
      for device, place in layout.measure() {
        (start, end) = (place.seal_offset(0), place.block_offset(0))
        expect raw_bytes(device)[start..end] == disks[device][start..end]
      }

      return none
    }

    volume.read("/f")
  }
}

test "a seal that's zeroed after a power cut doesn't mix a file's old and new contents" {
  var volume = Volume.format(1)
  volume.save("/f", all_a)
  working_calls = each(0..=19)
  Devices.fail_after(working_calls)
  expect (volume.save("/f", all_b) succeeds) == (working_calls == 19)
  Devices.cut_power(each(0..3))

  var disks = images()
  undamaged = mount_and_read(disks)
  expect undamaged == all_a or undamaged == all_b

  disks[0][each(4099, 4100)] = 0
  found = mount_and_read(disks)
  expect found is none or found == undamaged
}
