// Devices that the package wrote in its first format, as the offsets and the hex of their bytes
// that aren't zeros. They were saved from that package, so don't bring them up to date.

import codec
import homefs { Damage, Volume }
import ../devices { Devices }
import ./helpers { holders, listing, rack_of, slot_of, used_disk }
import ./interruptions { Interruption, finishes }

with Devices = rack_of([8])

// /iwi holds only /iwi/songs, with "waiata" in it.
const sample: List<(Size, Text)> = [
  (0, "686f6d65667320310100000000000000080000000001000000000000eddef89d"),
  (512, "02"),
  (796, "9928f038"),
  (4096, "ffffff"),
  (4128, "8941f998c604113e"),
  (4136, "0200000000000000000000000000000000000000000000009183eb38da6710d9"),
  (4168, "0100000000000000000000000000000000000000000000008941f998f28f049c"),
  (4360, "0203010000000000000000000000000000000000000000000000697769"),
  (4644, "0de5bc6d"),
  (8456, "776169617461"),
  (12552, "0105020000000000000006000000000000000000000000000000736f6e6773"),
  (12836, "7e4b9bbc"),
]

// What a save of "karakia" as /iwi/new had added once it had stored its block.
const stored_block: List<(Size, Text)> = [
  (4099, "ff"),
  (4200, "030000000000000000000000000000000000000000000000ab2bdc750431259a"),
  (16648, "6b6172616b6961"),
]

// What it added next.
const journal_entry: List<(Size, Text)> = [
  (1024, "283200000000000000000000000000000001030300000000000000070000000000000000000000000000"),
  (1067, "6e6577"),
  (1325, "b26b8206cdadd04d"),
]

fn restore(pieces: [(Size, Text)]) {
  for (offset, hex) in pieces {
    Devices.write(0, offset, codec.from_hex(hex) else panic("it's hex"))
  }

  Devices.flush(0)
}

fn expect_songs_protected() {
  Devices.wipe(0, slot_of("songs").offset, 512)
  expect Volume.mount() fails Damage(_)
  expect holders("waiata") == [0]
}

test "a device of the first format mounts, and from then on its files are protected" {
  restore(sample)
  expect Volume.mount().read("/iwi/songs") == "waiata".bytes
  Devices.cut_power(each(0..3))
  expect_songs_protected()
}

test "a device of the first format is shared, and another can join it" {
  restore(sample)
  Devices.plug(1, used_disk(8))
  var volume = Volume.mount()
  expect listing(volume) == [(0, :shared, 3, 5)]

  expect volume.join(:shared) == 1 and volume.set_standing(0, :retiring) == :pending(3)
  expect volume.relocate() == :done and holders("waiata") == [1]
  expect Volume.mount().read("/iwi/songs") == "waiata".bytes
}

test "one that has lost the entries of two owners is refused, as it always was" {
  restore(sample)
  Devices.wipe(0, slot_of("iwi").offset, 512)
  for _ in 0..2 { expect Volume.mount() fails Damage.inconsistent }
  expect holders("waiata") == [0]
}

test "one that lost power in a save mounts too, even if its first mount is interrupted" {
  restore(sample + stored_block)
  is_committed = each(false, true)
  if is_committed { restore(journal_entry) }

  _ = with Devices = Interruption {} {
    finishes(() => { _ = Volume.mount() })
  }

  Devices.cut_power(each(0..3))

  var volume = Volume.mount()
  expect volume.read("/iwi/songs") == "waiata".bytes
  if is_committed {
    expect volume.read("/iwi/new") == "karakia".bytes
    volume.remove("/iwi/new")
  }

  expect holders("karakia") == [] and holders("new") == []
  expect_songs_protected()
}
