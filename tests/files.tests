import homefs { Damage, Volume, block_size }
import random
import ../devices { Devices }
import ./helpers { blocks_of, holders, images, locate, only, rack_of }
import ./interruptions { Interruption, finishes }

with Devices = rack_of([10, 10, 10])

const edges: List<Size> = [0, 1, 4095, 4096, 4097, 8192, 9000]

test "writes, resizes and reads agree with a plain list around the edges of blocks" {
  var volume = Volume.format(1), rng = random.new(1), model = rng.bytes(each(edges))
  volume.save("/file", model)

  offset = each(edges)
  bytes = rng.bytes(each(0, 1, 4096, 5000))
  volume.write_at("/file", offset, bytes)
  for at, byte in bytes {
    model.grow_to(offset + at + 1, 0)
    model[offset + at] = byte
  }

  expect volume.read("/file") == model
  for start in edges {
    expect volume.read_at("/file", start, 4097) == model[min(start, model.size)..].first_items(4097)
  }

  for size in [4097, 9000, 4096] {
    volume.resize("/file", size)
    model.grow_to(size, 0)
    model.truncate(size)
    volume = Volume.mount()
    expect volume.read("/file") == model
  }

  expect volume.free_blocks(volume.devices) == 28
}

test "when the permitted devices are full, nothing spills onto the others" {
  var volume = Volume.format(1)
  volume.make_folder("/iwi", only([1, 2]))
  written = Devices.bytes_written(0)
  volume.save("/iwi/songs", blocks_of("waiata", 19))

  before = images()
  expect volume.save("/iwi/more", "x") fails :no_space
  expect volume.append("/iwi/songs", "x") fails :no_space
  expect volume.write_at("/iwi/songs", 0, "x") fails :no_space
  expect images() == before

  volume.remove("/iwi/songs")
  volume.save("/iwi/more", "x")
  expect Devices.bytes_written(0) == written
}

test "a change needs room only for the blocks that it touches" {
  var volume = Volume.format(1)
  volume.make_folder("/iwi", only([1]))
  volume.save("/iwi/songs", blocks_of("waiata", 8))
  expect volume.write_at("/iwi/songs", 7 * block_size - 1, "xx") fails :no_space

  volume.write_at("/iwi/songs", 7 * block_size, "xx")
  volume.append("/iwi/songs", "x")
  expect volume.free_blocks(only([1])) == 0
  expect volume.resize("/iwi/songs", block_size + 1) fails :no_space

  volume.resize("/iwi/songs", block_size)
  expect volume.free_blocks(only([1])) == 8
}

test "what's overwritten, cut off or removed is wiped" {
  var volume = Volume.format(1)
  volume.save("/file", "first")
  volume.save("/file", "second")
  volume.append("/file", " third")
  expect volume.read("/file") == "second third".bytes and holders("first") == []

  volume.resize("/file", 6)
  expect holders("third") == [] and holders("second").size == 1

  volume.remove("/file")
  expect holders("second") == []
}

test "a save that's interrupted leaves the old contents or the new, and no trace of the other" {
  var volume = Volume.format(1)
  volume.save("/file", "older".repeat(1000))
  _ = with Devices = Interruption {} { finishes(() => volume.save("/file", "newer")) }
  Devices.cut_power(each(0..3))

  contents = Volume.mount().read("/file")
  if contents == "newer".bytes {
    expect holders("older") == []
  } else {
    expect contents == "older".repeat(1000).bytes and holders("newer") == []
  }
}

test "folders and files aren't mistaken for each other, and huge offsets are refused" {
  var volume = Volume.format(1)
  volume.make_folder("/folder")
  volume.save("/file", "abc")
  expect volume.read(each("/", "/folder")) fails :not_a_file
  expect volume.save("/folder", "") fails :not_a_file
  expect volume.save("/file/inner", "") fails :not_a_folder
  expect volume.list("/file") fails :not_a_folder
  expect volume.append("/missing", "x") fails :not_found
  expect volume.write_at("/file", 1 << 56, "x") fails :no_space
  expect volume.resize("/file", 1 << 56) fails :no_space
  expect volume.read_at("/file", 1 << 56, 1 << 56) == []
  expect volume.read_at("/file", 1, 1 << 56) == "bc".bytes
}

test "damaged contents are reported, and the file can still be replaced" {
  var volume = Volume.format(1)
  volume.save("/file", "precious")
  (device, offset) = locate("precious")
  Devices.write(device, offset, "P")
  expect volume.read("/file") fails Damage.bad_bytes(device, offset)
  expect volume.append("/file", "!") fails Damage.bad_bytes(device, offset)

  volume.save("/file", "again")
  expect volume.read("/file") == "again".bytes
}
