import homefs { BadDevices, Damage, Volume }
import ../devices { Devices }
import ../disk/entry { slot_size }
import ./helpers { holders, only, rack_of, raw_bytes }

with Devices = rack_of([8])

fn make_sample() {
  var volume = Volume.format(1)
  volume.make_folder("/iwi", only([0]))
  volume.save("/iwi/songs", "waiata")
}

fn offset_of(text: Str) -> Size {
  raw_bytes(0).find_bytes(text) else panic("it's in the sample")
}

test "blank devices can't be mounted, and formatting wipes an old volume" {
  expect Volume.mount() fails BadDevices.not_formatted(0)
  make_sample()
  expect Volume.format(2).list("/").is_empty() and holders("waiata") == []
}

test "a mount refuses a damaged or lost entry, and doesn't wipe what it led to" {
  make_sample()
  slot = offset_of("iwi") - 26
  Devices.write(0, offset_of("iwi"), "I")
  expect Volume.mount() fails Damage.bad_bytes(0, slot)

  Devices.wipe(0, slot, slot_size)
  expect Volume.mount() fails Damage.inconsistent
  expect holders("waiata") == [0]
}

test "no flipped bit makes a mount give wrong answers or destroy anything" {
  make_sample()
  original = raw_bytes(0)
  for offset, byte in original {
    if byte == 0 and offset % 61 != 0 { continue }

    Devices.write(0, offset, [byte ^ (u8(1) << (offset % 8))])
    {
      contents = Volume.mount().read("/iwi/songs")
      expect contents == "waiata".bytes
    } catch e {
      expect e is Damage(_) | BadDevices(_)
    }

    Devices.write(0, offset, [byte])
    expect raw_bytes(0) == original
  }
}

test "a damaged block doesn't hold up a relocation, and is still known to be damaged"
    with Devices = rack_of([8, 8]) {
  make_sample()
  Devices.write(0, offset_of("waiata"), "W")
  var volume = Volume.mount()
  _ = volume.set_rule("/iwi", only([1]))
  expect volume.relocate() == :done and holders("Waiata") == [1]
  expect volume.read("/iwi/songs") fails Damage.bad_bytes(1, _)
}
