import homefs { BadDevices, Volume }
import random
import ../devices { DeviceFailure, Devices }
import ../simulator { Rack }
import ./helpers { blank_disk, holders, images, rack_of, volume_with_songs }
import ./interruptions { Interruption, draw_point, finishes }

with Devices = rack_of(List.filled(each(1, 2), 3))

test "an interrupted format leaves the old volume whole, an empty one, or none" {
  earlier = volume_with_songs(Devices.sizes().size - 1)
  has_returned = with Devices = Interruption {} {
    finishes(() => { _ = Volume.format(1) })
  }

  Devices.cut_power(each(0..6))

  // If the older volume still works, then nothing of its has been wiped.
  is_running = earlier.read("/iwi/songs") succeeds
  volume = Volume.mount() catch BadDevices(problem) {
    expect problem is :not_formatted(_) and not has_returned and not is_running
    return
  }

  if volume.list("/").is_empty() {
    expect holders("waiata") == [] and holders("songs") == [] and not is_running
  } else {
    expect not has_returned and volume.read("/iwi/songs") == "waiata".bytes
  }
}

test "a format leaves nothing of what the devices held, even where it counts the mounts" {
  _ = Volume.format(1)
  formatted = images()
  for device, image in formatted { Devices.write(device, 0, List.filled(image.size, u8(7))) }

  _ = Volume.format(1)
  expect images() == formatted
}

// A volume, and its disks' places on the shelf.
type Held { volume: Volume, disks: List<Size> }

test "a format stops each volume that any of its disks belonged to, whatever came between" (
  seed: u32,
) {
  var rng = random.new(seed), shelf = List<List<u8>>(), older = List<Held>()
  for _ in 0..12 {
    // Few formats and mounts lie behind a new disk, so it's the likeliest to repeat their counts.
    shelf.push(blank_disk(1))
    var disks =
      rng.sample(List.filled_by(shelf.size, at => Size(at)).last_items(4), min(shelf.size, 2))
    var rack = Rack.from_images(disks.map(at => copy shelf[at]))
    if rng.chance(0.4) { rack.fail_after(draw_point(edit rng, usual: 80)) }
    made = with Devices = edit rack {
      some(Volume.format(1)) catch DeviceFailure(_) { none }
    }

    if rng.chance(0.7) { rack.cut_power(rng.below(1000)) } else { rack.reconnect() }

    if take made is some(formatted) {
      var volume = formatted
      for _ in 0..rng.between(1, 3) {
        with Devices = edit rack {
          for edit held in older {
            if held.disks.any(at => disks.has(at)) {
              expect held.volume.save("/stale", "") fails :needs_mount
            }
          }

          older.push(Held { volume: replace(edit volume, Volume.mount()), disks })
        }
      }

      if rng.chance(0.3) {
        rack.plug(disks.size, blank_disk(1))
        with Devices = edit rack { _ = volume.join(:shared) }
        disks.push(shelf.size)
        shelf.push([])
      }

      older.push(Held { volume, disks })
    }

    for position, at in disks { shelf[at] = copy rack.image(position) }
  }
}
