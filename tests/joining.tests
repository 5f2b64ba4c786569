import homefs { Volume, block_size, device_size }
import random { Rng }
import ../devices { DeviceFailure, Devices }
import ../disk/erasing
import ../disk/labels
import ../disk/layout
import ../disk/records { is_blank }
import ./helpers {
  filling, format_first, holders, images, is_blank_past_label, listing, only, rack_of, used_disk,
  volume_with_songs,
}
import ./interruptions { draw_point }

with Devices = rack_of([10])

test "a device that joins as shared is wiped, and serves only the open folders" {
  var volume = Volume.format(1)
  volume.make_folder("/iwi", only([0]))
  volume.make_folder("/open")
  volume.save("/iwi/songs", "waiata")
  Devices.plug(1, used_disk(100))
  volume = Volume.mount()
  expect Devices.image(1) == used_disk(100)

  expect volume.join(:shared) == 1
  if each(false, true) {
    Devices.cut_power(each(0..3))
    volume = Volume.mount()
  }

  expect is_blank_past_label(Devices.image(1)) and volume.progress() == :done
  expect listing(volume) == [(0, :shared, 3, 7), (1, :shared, 0, 100)]
  expect volume.devices == only([0, 1])
  expect volume.info("/open").permitted == only([0, 1])
  expect volume.info("/iwi").permitted == only([0])
  volume.save("/open/large", filling(20))
  expect volume.save("/iwi/large", filling(20)) fails :no_space
}

test "open files take none of a device that joins as reserved" with Devices = rack_of([100]) {
  var volume = Volume.format(1)
  Devices.plug(1, used_disk(100))
  expect volume.join(:reserved) == 1
  volume.make_folder("/iwi", only([1]))
  volume.make_folder("/open")
  for n in 0..9 { volume.save("/open/{n}", filling(10)) }
  volume.save("/iwi/songs", filling(60))

  expect volume.save("/open/9", filling(10)) fails :no_space
  expect listing(volume) == [(0, :shared, 92, 8), (1, :reserved, 61, 39)]
  expect holders("iwi") == [0] and holders("open") == [0]
  expect volume.set_standing(0, :reserved) fails :no_device_left
}

test "a device that joins gives a stalled relocation room" with Devices = rack_of([2, 2]) {
  var volume = Volume.format(1)
  volume.save("/filler", filling(3))
  expect volume.set_standing(1, :retiring) == :stalled(2)

  Devices.plug(2, used_disk(2))
  expect volume.join(:shared) == 2 and volume.progress() == :pending(2)
  expect volume.relocate() == :done and Volume.mount().read("/filler") == filling(3)
}

fn foreign_disk(device: Int) -> List<u8> {
  var rack = rack_of([10, 10])
  with Devices = edit rack {
    _ = Volume.format(2).set_standing(1, each(:shared, :reserved))
  }

  rack.unplug(device)
}

test "each reason to refuse a device has its own error" with Devices = rack_of([10, 10]) {
  var volume = Volume.format(1)
  if each(false, true) { _ = volume.set_standing(1, :retiring) }
  expect volume.join(:shared) fails :not_plugged_in

  // A device at a later position makes no difference.
  Devices.plug(3, used_disk(10))
  expect volume.join(:shared) fails :not_plugged_in

  cases: List<(List<u8>, homefs.Refusal)> = [
    (List.filled(100, u8(7)), :unusable_size),
    (List.filled(device_size(1) - 1, u8(7)), :unusable_size),
    (foreign_disk(0), :foreign_device),
    (foreign_disk(1), :foreign_device),
    (copy Devices.image(0), :already_joined),
    (copy Devices.image(1), :already_joined),
  ]

  for (disk, refusal) in cases {
    Devices.plug(2, disk)
    before = images()
    expect volume.join(:reserved) fails homefs.Refusal(refusal)
    expect images() == before and volume.devices == only([0, 1])
    _ = Devices.unplug(2)
  }
}

// The third disk of a volume with id 1, which has /iwi/karakia on it.
fn disk_of_iwi() -> List<u8> {
  var rack = rack_of([10, 10, 10])
  with Devices = edit rack {
    var volume = format_first(2)
    _ = volume.join(:reserved)
    volume.make_folder("/iwi", only([2]))
    volume.save("/iwi/karakia", "waiata")
  }

  rack.unplug(2)
}

test "a disk with another volume's blocks is refused, even under our id or with a damaged label"
    with Devices = rack_of([10, 10]) {
  is_damaged = each(false, true)
  var volume = Volume.format(if is_damaged { 2 } else { 1 }), disk = disk_of_iwi()
  if is_damaged { disk[10] ^= 1 }
  Devices.plug(2, disk)
  expect volume.join(:shared) fails :foreign_device
  expect Devices.unplug(2) == disk

  Devices.plug(2, List.filled(device_size(10), u8(0xab)))
  expect volume.join(:shared) == 2
}

test "a disk whose word homefs is damaged joins like any other used disk" {
  var disk = with Devices = rack_of([10, 10]) {
    _ = volume_with_songs(1)
    images()[1]
  }

  disk[0] = 'H'
  var volume = Volume.format(2)
  Devices.plug(1, disk)
  expect holders("waiata") == [1]
  expect volume.join(:shared) == 1 and holders("waiata") == []
}

// The disk of /iwi with no block, or with blocks that are whole, half written or half wiped.
fn disk_after_power_cut(edit rng: Rng) -> List<u8> {
  var rack = rack_of([4, 4, rng.between(2, 6)])
  var volume = with Devices = edit rack { format_first(2) }
  with Devices = edit rack {
    _ = volume.join(:reserved)
    volume.make_folder("/iwi", only([2]))
  }

  rack.fail_after(draw_point(edit rng, usual: 70))
  with Devices = edit rack {
    if volume.save("/iwi/karakia", "waiata") succeeds { _ = volume.remove_all("/iwi") succeeds }
  }

  rack.cut_power(rng.below(1000))
  rack.unplug(2)
}

test "whatever its label says after homefs, a disk joins just if it holds no block" (seed: u32)
    with Devices = rack_of([1, 1]) {
  var rng = random.new(seed), volume = Volume.format(1), disk = disk_after_power_cut(edit rng)
  if rng.chance(0.6) { disk[rng.between(6, 31)] ^= u8(rng.between(1, 255)) }
  if rng.chance(0.2) { disk.grow_by(rng.below(20_000), 0) }

  Devices.plug(2, disk)
  if is_blank(disk[block_size..]) {
    expect volume.join(:shared) == 2
  } else {
    expect volume.join(:shared) fails :foreign_device
    expect Devices.image(2) == disk
  }
}

test "a block is found at the far end of a large disk" with Devices = rack_of([1, 1000]) {
  var volume = format_first(1)
  place = layout.measure()[1]
  Devices.write(1, 0, "homefs")
  Devices.write(1, each(place.seal_offset(999), place.block_offset(0) - 1), "!")
  expect volume.join(:shared) fails :foreign_device
}

test "a device that an earlier package took in, with no generation in its label, still mounts" {
  var volume = Volume.format(1)
  Devices.plug(1, used_disk(10))
  expect volume.join(:shared) == 1
  label = labels.read(1) else panic("it has joined")
  origin = labels.Origin { ..label.origin, generation: 0 }
  erasing.prepare(1, labels.Label { ..label, origin })
  expect Volume.mount().devices == only([0, 1])
}

test "a join doesn't take an empty disk from an earlier format of the same rack for a foreign one"
    with Devices = rack_of([10, 10]) {
  _ = format_first(1).join(:shared)
  earlier = images()
  var volume = format_first(1)
  expect volume.join(:shared) == 1

  Devices.plug(2, earlier[0])
  expect volume.join(:shared) fails :already_joined
  _ = Devices.unplug(2)
  Devices.plug(2, earlier[1])
  expect volume.join(:shared) == 2
}

test "a rule can't name a number before a device has joined with it" {
  var volume = Volume.format(1)
  Devices.plug(1, used_disk(10))
  expect volume.make_folder("/iwi", only([0, 1])) fails :unknown_device
  expect volume.set_standing(1, :reserved) fails :unknown_device
}

test "devices join until the 64th" with Devices = rack_of([1]) {
  var volume = Volume.format(1)
  for number in 1..64 {
    Devices.plug(number, used_disk(1))
    expect volume.join(:shared) == number
    if number % 8 == 0 { volume = Volume.mount() }
  }

  expect volume.join(:shared) fails :no_number_left
  expect Volume.mount().list_devices().size == 64
}

test "a device whose join was interrupted never passes for the one that took its number" {
  var volume = Volume.format(1)
  Devices.plug(1, used_disk(10))
  Devices.fail_after(6)
  expect volume.join(:shared) fails DeviceFailure { device: 0 }
  Devices.cut_power(0)
  abandoned = Devices.unplug(1)
  expect abandoned.starts_with("homefs")

  volume = Volume.mount()
  Devices.plug(1, used_disk(10))
  expect volume.join(:reserved) == 1
  volume.make_folder("/iwi", only([1]))
  volume.save("/iwi/songs", "waiata")

  // If this mounted, /iwi would look empty, and be written to a disk that it never chose.
  theirs = Devices.unplug(1)
  Devices.plug(1, abandoned)
  expect Volume.mount() fails :out_of_place(1)

  Devices.plug(2, Devices.unplug(1))
  Devices.plug(1, theirs)
  volume = Volume.mount()
  expect volume.join(:shared) == 2 and volume.read("/iwi/songs") == "waiata".bytes

  Devices.plug(3, copy Devices.image(2))
  expect volume.join(:shared) fails :already_joined
}
