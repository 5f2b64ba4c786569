import homefs { Volume }
import ../devices { Devices }
import ./helpers {
  blocks_of, holders, mount_bytes, only, rack_of, raw_bytes, volume_with_songs, whole_blocks_on,
}
import ./interruptions { Interruption, finishes }

with Devices = rack_of([10, 10, 10])

// With these, /iwi has four blocks, counting its directory's.
const songs = blocks_of("waiata", 3)

test "a relocation goes in steps, resumes after a mount, and leaves nothing behind" {
  var volume = volume_with_songs(0, songs)
  volume.save("/iwi/draft", "deleted")
  volume.remove("/iwi/draft")
  expect volume.set_rule("/iwi", only([1])) == :pending(4)
  written = Devices.bytes_written(0)
  expect volume.relocate(0) == :pending(4)
  expect volume.relocate(3) == :pending(1)

  volume = Volume.mount()
  expect volume.progress() == :pending(1)
  expect volume.read("/iwi/songs") == songs.bytes
  expect volume.relocate() == :done
  expect holders("waiata") == [1] and holders("songs") == [1]
  expect holders("draft") == [] and holders("deleted") == []
  expect Devices.bytes_written(0) == written + mount_bytes
}

test "only the blocks that break the new rule move" {
  var volume = Volume.format(1)
  volume.make_folder("/iwi", only([1]))
  volume.save("/iwi/staying", "stays here")
  expect volume.set_rule("/iwi", only([1, 2])) == :done
  volume.save("/iwi/leaving", "goes away")
  expect holders("goes away") == [2]

  before = raw_bytes(1)
  expect volume.set_rule("/iwi", only([0, 1])) == :pending(1)
  expect volume.relocate() == :done
  expect holders("goes away") == [0] and raw_bytes(1) == before
}

test "a new rule binds at once, even in a directory block that hasn't moved yet" {
  var volume = volume_with_songs(0, songs)
  _ = volume.set_rule("/iwi", only([1]))
  written = Devices.bytes_written(0)
  volume.save("/iwi/stories", "pūrākau")
  volume.write_at("/iwi/songs", 0, "haka")
  expect volume.progress() == :pending(2)

  volume.remove("/iwi/songs")
  expect volume.progress() == :done
  expect holders("stories") == [1] and Devices.bytes_written(0) == written
}

test "a relocation stalls when its devices are full, and others go on" {
  var volume = volume_with_songs(0, songs)
  volume.make_folder("/full", only([1]))
  volume.save("/full/filler", blocks_of("filler", 9))
  volume.make_folder("/other", only([0]))
  volume.save("/other/notes", "kōrero")
  expect volume.set_rule("/iwi", only([1])) == :stalled(4)
  expect volume.set_rule("/other", only([2])) == :pending(6)
  expect volume.relocate() == :stalled(4)
  expect holders("waiata") == [0] and holders("kōrero") == [2]
  expect volume.save("/iwi/empty", "") fails :no_space

  volume.remove("/full/filler")
  expect volume.relocate() == :done and holders("waiata") == [1]
}

test "the folder with the fewest devices to choose from gets the room first" {
  var volume = Volume.format(1)
  volume.make_folder("/wide", only([0]))
  volume.save("/wide/file", blocks_of("wide", 1))
  volume.make_folder("/narrow", only([0]))
  volume.save("/narrow/file", blocks_of("narrow", 6))
  volume.make_folder("/busy", only([2]))
  volume.save("/busy/file", blocks_of("busy", 7))
  volume.make_folder("/quiet", only([1]))
  volume.save("/quiet/file", blocks_of("quiet", 2))

  _ = volume.set_rule("/wide", only([1, 2]))
  _ = volume.set_rule("/narrow", only([1]))
  expect volume.relocate() == :done
}

test "a folder that has a choice of devices leaves the room that another one needs"
    with Devices = rack_of([30, 10, 11, 1]) {
  var volume = Volume.format(1)
  for path in ["/first", "/second"] {
    volume.make_folder(path, only([0]))
    volume.save("{path}/songs", blocks_of("waiata", 9))
  }

  _ = volume.set_rule("/first", only([1, 2]))
  _ = volume.set_rule("/second", only([2, 3]))
  expect volume.relocate() == :done
}

test "a rule reaches inner folders, and can be taken back before anything moves" {
  var volume = volume_with_songs(0, songs)
  _ = volume.set_rule("/iwi", none)
  volume.make_folder("/iwi/inner", only([0, 2]))
  expect volume.set_rule("/", only([1])) fails :no_device_left
  expect volume.set_rule("/", only([1, 3])) fails :unknown_device
  expect volume.set_rule("/iwi/songs", only([1])) fails :not_a_folder

  expect volume.set_rule("/", only([1, 2])) == :pending(5)
  volume = Volume.mount()
  expect volume.info("/iwi/inner").permitted == only([2])
  expect volume.set_rule("/", none) == :done
}

test "a relocation survives a power cut at any point" {
  var volume = volume_with_songs(0, songs)
  _ = volume.set_rule("/iwi", only([1]))
  written = Devices.bytes_written(0)
  _ = with Devices = Interruption {} {
    finishes(() => { _ = volume.relocate() })
  }

  Devices.cut_power(each(0..3))

  volume = Volume.mount()
  expect volume.relocate() == :done
  expect volume.read("/iwi/songs") == songs.bytes
  expect holders("waiata") == [1] and holders("songs") == [1]
  expect volume.free_blocks(only([0, 1])) == 15
    and Devices.bytes_written(0) == written + mount_bytes
}

test "a mount keeps every block that an interrupted relocation had copied" {
  // A mount meets the lower device's copy first, so the blocks go in both directions.
  (source, target) = each((1, 2), (2, 1))
  var volume = volume_with_songs(source, songs)
  _ = volume.set_rule("/iwi", only([target]))
  _ = with Devices = Interruption {} {
    finishes(() => { _ = volume.relocate() })
  }

  if each(true, false) { Devices.cut_power(each(0..3)) }

  copied = whole_blocks_on(target)
  volume = Volume.mount()
  expect volume.progress() == if copied == 4 { :done } else { :pending(4 - copied) }
  expect whole_blocks_on(target) == copied and whole_blocks_on(source) == 4 - copied
}

test "the last of 64 devices can be named" with Devices = rack_of(List.filled(64, 5)) {
  var volume = volume_with_songs(0, songs)
  expect volume.set_rule("/iwi", only([63])) == :pending(4)

  volume = Volume.mount()
  expect volume.relocate() == :done and holders("waiata") == [63]
}
