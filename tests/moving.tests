import homefs { Volume }
import ../devices { Devices }
import ./helpers { holders, only, rack_of }
import ./interruptions { Interruption, finishes }

with Devices = rack_of([8, 8, 8])

// /open/taonga and all that's in it are on device 0.
fn volume_with_taonga() -> Volume {
  var volume = Volume.format(1)
  volume.make_folder("/open", only([0]))
  volume.make_folder("/open/taonga", only([0, 1]))
  volume.save("/open/taonga/songs", "waiata")
  volume.make_folder("/home", only([1, 2]))
  volume
}

test "a folder that moves keeps its own rule, and comes under the new ones above it" {
  var volume = volume_with_taonga()
  expect volume.move("/open/taonga", "/home/taonga") == :pending(2)
  expect volume.info("/home/taonga/songs").permitted == only([1])
  expect volume.list("/open").is_empty() and not holders("taonga").has(0)

  expect volume.relocate() == :done
  expect holders("waiata") == [1] and holders("songs") == [1]
  expect Volume.mount().read("/home/taonga/songs") == "waiata".bytes
}

test "a file that moves is relocated only if it has to be" {
  var volume = volume_with_taonga()
  expect volume.move("/open/taonga/songs", "/open/songs") == :done
  expect volume.move("/open/songs", "/home/songs") == :pending(1)
  expect volume.relocate() == :done
  expect not holders("waiata").has(0) and not holders("songs").has(0)
}

test "renaming needs no space, and wipes the old name" with Devices = rack_of([1]) {
  var volume = Volume.format(1)
  for n in 0..14 { volume.save("/file {n}.", "") }
  expect volume.move("/file 3.", "/renamed") == :done
  expect holders("file 3.") == [] and Volume.mount().list("/") == volume.list("/")
}

test "moves that make no sense, or would leave a folder no device, are refused" {
  var volume = volume_with_taonga()
  volume.make_folder("/far", only([2]))
  expect volume.move("/", "/home/root") fails :is_root
  expect volume.move("/open", "/") fails :is_root
  expect volume.move("/open", each("/home", "/open")) fails :already_exists
  expect volume.move("/open", each("/open/in", "/open/taonga/in")) fails :inside_itself
  expect volume.move("/open/taonga", "/far/taonga") fails :no_device_left
  expect volume.move("/home", "/open/taonga/songs/in") fails :not_a_folder
}

test "a move that's interrupted leaves the folder in exactly one place" {
  var volume = volume_with_taonga()
  _ = with Devices = Interruption {} {
    finishes(() => { _ = volume.move("/open/taonga", "/home/taonga") })
  }

  Devices.cut_power(each(0..4))

  volume = Volume.mount()
  expect volume.list("/open").size + volume.list("/home").size == 1
  expect holders("taonga").size == 1
  path = if volume.list("/open").is_empty() { "/home" } else { "/open" }
  expect volume.read("{path}/taonga/songs") == "waiata".bytes
}
