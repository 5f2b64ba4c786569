// Times a volume on four simulated devices of 1 GiB each.

import homefs { Volume, block_size, device_size }
import random
import ../devices { DeviceSet, Devices }
import ../simulator { Rack }

const mebibyte = 1 << 20
const device_blocks = 1024 * mebibyte / block_size
const large_files = 256
const large_size = 4 * mebibyte
const small_files = 200_000
const depth = 2000

fn timed<E>(what: Str, work: fn() fails E) fails E {
  start = Clock.monotonic()
  work()
  Console.print("{what}: {Clock.monotonic() - start}")
}

fn time_large_files(edit volume: Volume) {
  var rng = random.new(1)
  contents = rng.bytes(large_size)
  volume.make_folder("/large", DeviceSet.of([0, 1]))
  timed("save 1 GiB in {large_files} files", () => {
    for n in 0..large_files { volume.save("/large/{n}", contents) }
  })

  timed("read and compare them", () => {
    for n in 0..large_files {
      if volume.read("/large/{n}") != contents { panic("file {n} has changed") }
    }
  })

  timed("overwrite 100,000 blocks at random", () => {
    for _ in 0..100_000 {
      offset = rng.below(large_size / block_size) * block_size
      volume.write_at("/large/{rng.below(large_files)}", offset, contents[..block_size])
    }
  })

  timed("relocate 1 GiB", () => relocate(edit volume, "/large", DeviceSet.of([2, 3])))
}

fn time_small_files(edit volume: Volume) {
  volume.make_folder("/small", DeviceSet.of([0]))
  timed("save {small_files.with_commas()} small files in one folder", () => {
    for n in 0..small_files { volume.save("/small/{n}", "He taonga te reo") }
  })

  timed("relocate them", () => relocate(edit volume, "/small", DeviceSet.of([1])))
  timed("audit everything", () => { _ = volume.audit() })
  timed("mount", () => { volume = Volume.mount() })
  timed("remove the small files", () => {
    for n in 0..small_files { volume.remove("/small/{n}") }
  })
}

fn time_deep_folders(edit volume: Volume) {
  var path = ""
  timed("nest {depth.with_commas()} folders", () => {
    for _ in 0..depth {
      path.add("/d")
      volume.make_folder(path)
    }
  })

  timed("relocate them", () => relocate(edit volume, "/d", DeviceSet.of([3])))
}

fn relocate(edit volume: Volume, path: Str, rule: DeviceSet) {
  _ = volume.set_rule(path, rule)
  if volume.relocate() != :done { panic("there's room for {path}") }
}

fn main() {
  with Devices = Rack.new(List.filled(4, device_size(device_blocks))) {
    var volume = Volume.format(1)
    time_large_files(edit volume)
    time_small_files(edit volume)
    time_deep_folders(edit volume)
  }
}
