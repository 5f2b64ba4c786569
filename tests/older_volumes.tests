// A program that mounts again may still hold the Volume that it had before.

import homefs { Volume }
import ../devices { Devices }
import ./helpers { blank_disk, holders, images, only, rack_of, used_disk, volume_with_songs }
import ./interruptions { Interruption, finishes }

with Devices = rack_of([10, 10])

test "an older volume doesn't write to a device that has since been forbidden" {
  var older = volume_with_songs(1), newer = Volume.mount()
  _ = newer.set_rule("/iwi", only([0]))
  expect newer.relocate() == :done

  before = images()
  expect older.save("/iwi/new", "karakia") fails :needs_mount
  expect images() == before and holders("karakia") == []
}

test "an older volume doesn't write over what a newer one has saved" {
  var older = volume_with_songs(1), newer = Volume.mount()
  newer.save("/iwi/b", "second")

  expect older.save("/iwi/a", "first") fails :needs_mount
  expect older.make_folder("/iwi/hapū") fails :needs_mount
  expect older.write_at("/iwi/songs", 1, "haka") fails :needs_mount
  expect older.append("/iwi/songs", "haka") fails :needs_mount
  expect older.resize("/iwi/songs", 3) fails :needs_mount
  expect older.remove("/iwi/songs") fails :needs_mount
  expect older.set_rule("/iwi", only([0])) fails :needs_mount
  expect older.move("/iwi/songs", "/songs") fails :needs_mount
  expect older.relocate() fails :needs_mount

  expect newer.read("/iwi/b") == "second".bytes
  expect Volume.mount().read("/iwi/b") == "second".bytes
}

test "an older volume can't take in a device, change a standing or remove one" {
  var older = Volume.format(1)
  _ = older.set_standing(1, :retiring)
  Devices.plug(2, used_disk(10))
  _ = Volume.mount()

  before = images()
  expect older.join(:shared) fails :needs_mount
  expect older.set_standing(1, each(:shared, :retiring)) fails :needs_mount
  expect older.remove_device(each(0, 1, 5)) fails :needs_mount
  expect images() == before
}

test "an older volume doesn't read blocks that another file has taken" {
  var older = volume_with_songs(1), newer = Volume.mount()
  newer.remove("/iwi/songs")
  for n in 0..8 { newer.save("/iwi/{n}", "secret") }

  expect older.read("/iwi/songs") fails :needs_mount
  expect older.read_at("/iwi/songs", 0, 6) fails :needs_mount
}

test "each mount or format stops every volume before it, even if it changes nothing" {
  var first = volume_with_songs(1), second = Volume.mount()
  expect first.save("/iwi/a", "first") fails :needs_mount
  second.save("/iwi/b", "second")

  Devices.cut_power(each(0..3))
  var third = Volume.mount()
  expect first.save("/iwi/a", "first") fails :needs_mount
  expect second.save("/iwi/b", "second") fails :needs_mount

  _ = Volume.format(2)
  expect first.save("/iwi/a", "first") fails :needs_mount
  expect second.save("/iwi/b", "second") fails :needs_mount
  expect third.save("/iwi/c", "third") fails :needs_mount
}

fn format_and_mount(mounts: Size) -> Volume {
  var volume = Volume.format(1)
  for _ in 0..mounts { volume = Volume.mount() }
  volume
}

test "a format under the same id stops an older volume, though another disk is now device 0" {
  var older = format_and_mount(each(0..=3))
  older.save("/old", "old contents")
  first = Devices.unplug(0)
  if each(true, false) {
    Devices.plug(0, Devices.unplug(1))
    Devices.plug(1, first)
  } else {
    Devices.plug(0, blank_disk(10))
  }

  var newer = format_and_mount(each(0..=3))
  newer.save("/new", "new contents")

  before = images()
  expect older.read("/old") fails :needs_mount
  expect older.remove_all("/old") fails :needs_mount
  expect older.save("/stale", "stale contents") fails :needs_mount
  expect images() == before
  expect Volume.mount().read("/new") == "new contents".bytes
}

test "an older volume is refused even where it would have done nothing, or found nothing" {
  var older = volume_with_songs(1)
  older.save("/iwi/empty", "")
  _ = Volume.mount()

  path = each("/iwi/empty", "/iwi", "/missing")
  expect older.read(path) fails :needs_mount
  expect older.read_at(path, 0, 0) fails :needs_mount
  expect older.write_at(path, 0, "") fails :needs_mount
  expect older.append(path, "") fails :needs_mount
  expect older.resize(path, 0) fails :needs_mount
  expect older.relocate(0) fails :needs_mount
}

test "an older volume answers from what it last knew, where that takes no device" {
  var older = volume_with_songs(1), newer = Volume.mount()
  before = newer.audit()
  newer.remove("/iwi/songs")
  expect newer.set_rule("/iwi", only([0])) == :pending(1)
  expect older.read("/iwi/songs") fails :needs_mount

  Devices.fail_after(0)
  expect older.list("/iwi").size == 1 and older.info("/iwi").permitted == only([1])
  expect older.audit() == before and older.progress() == :done
  expect older.free_blocks(older.devices) == 17
}

test "after a mount that fails at any call, an older volume is refused or loses nothing" {
  var older = volume_with_songs(1)
  has_returned = with Devices = Interruption {} {
    finishes(() => { _ = Volume.mount() })
  }

  if not has_returned {
    if each(true, false) { Devices.cut_power(each(0..4)) }
    is_saved = older.save("/iwi/new", "karakia") succeeds
    expect is_saved or older.read("/iwi/songs") fails :needs_mount

    newer = Volume.mount()
    expect newer.read("/iwi/songs") == "waiata".bytes
    expect if is_saved {
      newer.read("/iwi/new") == "karakia".bytes
    } else {
      holders("karakia") == []
    }
  }

  expect older.read("/iwi/songs") fails :needs_mount
}
