// Two devices that the package filled in its second format, as the offsets and the hex of their
// bytes that aren't zeros. They were saved from that package, so don't bring them up to date.

import codec
import homefs { Volume }
import ../devices { Device, Devices, Standing }
import ../simulator { Rack }
import ./helpers { is_blank_past_label, listing, rack_of, raw_bytes, used_disk }
import ./interruptions { Interruption, finishes }

// /iwi has the rule {1}, and holds /iwi/songs with "waiata" in it. /news has "pānui".
const sample: List<(Device, Size, Text)> = [
  (0, 0, "686f6d65667320320100000000000000020000000002000000000000a4d47cc90200000000000000"),
  (0, 40, "c448501e0200000000000000c448501e"),
  (0, 512, "02"),
  (0, 796, "9928f038"),
  (0, 4096, "ffff"),
  (0, 4122, "8941f998c604113e03"),
  (0, 4154, "8ab5411e1e44557e0203010000000000000002000000000000000000000000000000697769"),
  (0, 4446, "380ad60201040300000000000000060000000000000000000000000000006e657773"),
  (0, 4734, "e2d55e87"),
  (0, 8258, "70c4816e7569"),
  (1, 0, "686f6d6566732032010000000000000002000000010200000000000083a94080"),
  (1, 4096, "ffff02"),
  (1, 4122, "9183eb38da6710d901"),
  (1, 4154, "8941f998f28f049c776169617461"),
  (1, 8258, "0105020000000000000006000000000000000000000000000000736f6e6773"),
  (1, 8542, "7e4b9bbc"),
]

// A third device is plugged in, and hasn't joined.
fn sample_rack() -> Rack {
  var rack = rack_of([2, 2])
  with Devices = edit rack {
    for (device, offset, hex) in sample {
      Devices.write(device, offset, codec.from_hex(hex) else panic("it's hex"))
      Devices.flush(device)
    }
  }

  rack.plug(2, used_disk(2))
  rack
}

with Devices = sample_rack()

// The earlier packages refuse any other label as not formatted.
fn is_open_to_earlier_packages() -> Bool {
  raw_bytes(0).starts_with("homefs 1") or raw_bytes(0).starts_with("homefs 2")
}

// What happens to the third device, in order, with its standing before and after.
table Change | before: Standing? | after: Standing? {
  join       | none              | :shared
  retire     | :shared           | :retiring
  remove     | :retiring         | none
}

fn make(edit volume: Volume, change: Change) {
  match change {
    :join => { _ = volume.join(:shared) }
    :retire => { _ = volume.set_standing(2, :retiring) }
    :remove => volume.remove_device(2)
  }
}

// Returns the third device's standing, once the rest is known to be as it was.
fn check(volume: Volume) -> Standing? {
  expect listing(volume)[..2] == [(0, :shared, 2, 0), (1, :shared, 2, 0)]
  expect volume.read("/iwi/songs") == "waiata".bytes and volume.read("/news") == "pānui".bytes
  volume.list_devices().get(2)?.standing
}

test "full devices of the second format mount as shared, and stay in that format" {
  expect check(Volume.mount()) is none and is_open_to_earlier_packages()
}

test "joining, retiring and removing each happen wholly or not at all, and can be tried again" {
  change = each(Change.all)
  var volume = Volume.mount(), interruption = Interruption {}
  for earlier in Change.all[..Int(change)] { make(edit volume, earlier) }

  has_returned = with Devices = edit interruption { finishes(() => make(edit volume, change)) }
  if each(true, false) { Devices.cut_power(each(0..8)) }
  standing = check(Volume.mount())
  expect standing == change.after or (standing == change.before and not has_returned)
  expect is_open_to_earlier_packages() == (change == :join and standing is none)

  // What that mount found is durable.
  Devices.cut_power(interruption.working_calls)
  volume = Volume.mount()
  expect check(volume) == standing

  if standing == change.before { make(edit volume, change) }
  expect check(Volume.mount()) == change.after and not is_open_to_earlier_packages()
  expect is_blank_past_label(raw_bytes(2))
}

test "a removal that's interrupted, and then its mount, never needs a disk that has gone" {
  var volume = Volume.mount()
  for change in Change.all[..2] { make(edit volume, change) }
  _ = with Devices = Interruption {} { finishes(() => make(edit volume, :remove)) }
  Devices.cut_power(each(0..2))
  _ = with Devices = Interruption {} {
    finishes(() => { _ = Volume.mount() })
  }

  Devices.cut_power(2)

  volume = Volume.mount()
  if check(volume) == :retiring { make(edit volume, :remove) }
  disk = Devices.unplug(2)
  expect is_blank_past_label(disk) and check(Volume.mount()) is none

  // Any label that was left on it doesn't keep it out.
  Devices.plug(3, disk)
  expect Volume.mount().join(:shared) == 3
}
