import homefs { BadDevices, Damage, Volume, block_size }
import ../devices { Devices }
import ../disk/entry { Entry, FileState, name_at, slot_size }
import ../disk/layout { root_offset }
import ./helpers {
  entry_of, holders, images, locate, only, rack_of, raw_bytes, slot_of, uncounted_bytes,
  volume_with_songs,
}

with Devices = rack_of([8])

test "blank devices can't be mounted, and formatting wipes an old volume" {
  expect Volume.mount() fails BadDevices.not_formatted(0)
  _ = volume_with_songs(0)
  expect Volume.format(2).list("/").is_empty() and holders("waiata") == []
}

test "a mount refuses a damaged or lost entry, and doesn't wipe what it led to" {
  _ = volume_with_songs(0)
  slot = slot_of("iwi").offset
  Devices.write(0, slot + name_at, "I")
  expect Volume.mount() fails Damage.bad_bytes(0, slot)

  Devices.wipe(0, slot, slot_size)
  expect Volume.mount() fails Damage.inconsistent
  expect holders("waiata") == [0]
}

test "a mount refuses a device whose seals have been zeroed, and doesn't wipe its blocks" {
  _ = volume_with_songs(0)
  Devices.wipe(0, layout.measure()[0].seal_offset(0), 8)
  damaged = raw_bytes(0)
  expect Volume.mount() fails Damage.inconsistent
  expect raw_bytes(0) == damaged
}

test "a mount doesn't wipe the unsealed files of a directory that has lost its tag too" {
  var volume = Volume.format(1)
  volume.save("/empty", "")  // This puts the directory in the first block.
  volume.save("/songs", "waiata")
  volume.save("/stories", "pūrākau")

  place = layout.measure()[0]
  Devices.wipe(0, place.seal_offset(0), place.tag_offset(1) - place.seal_offset(0))
  expect Volume.mount() fails Damage.inconsistent
  expect holders("waiata") == [0] and holders("pūrākau") == [0]
}

test "no flipped bit makes a mount give wrong answers or destroy anything" {
  _ = volume_with_songs(0)
  original = raw_bytes(0)
  uncounted = uncounted_bytes()
  for offset, byte in original {
    if byte == 0 and offset % 61 != 0 { continue }

    Devices.write(0, offset, [byte ^ (u8(1) << (offset % 8))])
    {
      contents = Volume.mount().read("/iwi/songs")
      expect contents == "waiata".bytes
    } catch e {
      expect e is Damage(_) | BadDevices(_)
    }

    Devices.write(0, offset, [byte])
    expect uncounted_bytes() == uncounted
    Devices.write(0, 0, original[..root_offset])
  }
}

test "a damaged block doesn't hold up a relocation, and is still known to be damaged"
    with Devices = rack_of([8, 8]) {
  _ = volume_with_songs(0)
  Devices.write(0, locate("waiata").1, "W")
  var volume = Volume.mount()
  _ = volume.set_rule("/iwi", only([1]))
  expect volume.relocate() == :done and holders("Waiata") == [1]
  expect volume.read("/iwi/songs") fails Damage.bad_bytes(1, _)
}

// Entries whose checksums are right, but which no volume would have written.
type Forgery = repeated_name | bad_name | repeated_id | last_id | no_device_left | huge_file

test "a mount refuses entries that don't make a tree, and changes nothing"
    with Devices = rack_of([8, 8]) {
  _ = volume_with_songs(0)
  beside_songs = slot_of("songs").offset + slot_size
  fair = Entry { id: 9, name: "hapū", body: :folder(none) }
  Devices.write(0, beside_songs, fair.encode())
  expect Volume.mount().list("/iwi").size == 2

  forged = match each(Forgery.all) {
    :repeated_name => Entry { ..fair, name: "songs" }
    :bad_name => Entry { ..fair, name: each("", "..", "a/b") }
    :repeated_id => Entry { ..fair, id: each(0, entry_of("iwi").id) }
    :last_id => Entry { ..fair, id: u64.max_value() }
    :no_device_left => Entry { ..fair, body: :folder(only([1])) }
    :huge_file => Entry { ..fair, body: :file(FileState { size: 1 << 56 }) }
  }

  Devices.write(0, beside_songs, forged.encode())
  before = images()
  expect Volume.mount() fails Damage.inconsistent
  expect images() == before
}

test "a mount refuses a root that has another id, or is a file" {
  // With one owner of blocks, nothing else looks wrong, and the root's directory would be wiped.
  var volume = Volume.format(1)
  volume.make_folder("/iwi")
  if each(true, false) { _ = volume_with_songs(0) }
  forged = each(
    Entry { id: 10, name: "", body: :folder(none) },
    Entry { id: 0, name: "", body: :file(FileState {}) },
  )
  Devices.write(0, root_offset, forged.encode())
  original = raw_bytes(0)
  expect Volume.mount() fails Damage.inconsistent
  expect raw_bytes(0) == original
}

test "a mount refuses a file whose entry is older than one of its blocks, and has no other" {
  var volume = volume_with_songs(0)
  volume.resize("/iwi/songs", 2 * block_size)
  slot = slot_of("songs").offset
  earlier = copy raw_bytes(0)[slot..][..slot_size]
  volume.write_at("/iwi/songs", block_size, "haka")

  Devices.write(0, slot, earlier)
  expect Volume.mount() fails Damage.inconsistent
  expect holders("waiata") == [0] and holders("haka") == [0]
}
