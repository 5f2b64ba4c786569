// Devices and files may be larger than memory. Whatever a call to a device carries has to be in
// memory all at once, so these tests watch for the largest.

import homefs { Volume, block_size, device_size }
import random
import ../devices { Device, Devices }

const mebibyte = 1 << 20
const page_size = 4096

// One device, which only stores the pages that have been written.
type SparseDevice { size: Size, pages: Map<Int, List<u8>> = Map(), largest_transfer: Size = 0 }

fn sparse_device(bytes: Size) -> SparseDevice {
  SparseDevice { size: device_size(bytes / block_size) }
}

// Calls `visit` with a page's bytes that are in a range, and their position in that range.
fn SparseDevice.visit(edit self, offset: Size, size: Size, visit: fn(edit [u8], Int)) {
  for page, edit bytes in @pages {
    start = max(offset, page * page_size)
    end = min(offset + size, (page + 1) * page_size)
    if start < end {
      visit(edit bytes[start % page_size..][..end - start], start - offset)
    }
  }
}

SparseDevice is Devices {
  fn sizes(self) -> List<Size> { [@size] }

  fn read(edit self, _device: Device, offset: Size, edit into: [u8]) {
    @largest_transfer = max(@largest_transfer, into.size)
    into.fill(0)
    @visit(offset, into.size, (edit stored, at) => into[at..][..stored.size].copy_from(stored))
  }

  fn write(edit self, _device: Device, offset: Size, bytes: [u8]) {
    @largest_transfer = max(@largest_transfer, bytes.size)
    for page in offset / page_size..(offset + bytes.size).ceil_div(page_size) {
      if not @pages.has(page) { @pages[page] = List.filled(page_size, 0) }
    }

    @visit(offset, bytes.size, (edit stored, at) => stored.copy_from(bytes[at..][..stored.size]))
  }

  fn wipe(edit self, _device: Device, offset: Size, size: Size) {
    @visit(offset, size, (edit stored, _) => stored.fill(0))
  }

  fn flush(edit self, _device: Device) {}
}

test "a mount reads a large device a little at a time"
    with Devices = sparse_device(1024 * mebibyte) {
  expect Volume.format(1).list("/").is_empty()
  expect Devices.largest_transfer <= mebibyte
}

test "padding a file doesn't hold its zeros in memory" with Devices = sparse_device(32 * mebibyte) {
  var volume = Volume.format(1)
  volume.save("/songs", "waiata")
  volume.resize("/songs", 16 * mebibyte)

  // The mount has to find its blocks on both sides of the end of its first read.
  expect Volume.mount().audit() == volume.audit()
  expect Devices.largest_transfer <= mebibyte
}

test "small changes move little at a time, however far apart and on any device" (seed: u32) {
  set_time_limit(120s)
  var rng = random.new(seed), model = List<u8>()
  with Devices = sparse_device(rng.between(8, 512) * mebibyte) {
    var volume = Volume.format(1)
    volume.save("/songs", "")
    for _ in 0..3 {
      // Some of these are at the edge of a block, and some just beside it.
      offset = rng.between(1, 700) * block_size + [-1, 0, 1, 2000][rng.below(4)]
      if rng.chance(0.5) {
        volume.resize("/songs", offset)
        model.grow_to(offset, 0)
        model.truncate(offset)
      } else {
        bytes = rng.bytes(rng.between(1, 2 * block_size))
        volume.write_at("/songs", offset, bytes)
        model.grow_to(offset + bytes.size, 0)
        model[offset..][..bytes.size].copy_from(bytes)
      }
    }

    volume = Volume.mount()
    expect volume.info("/songs").kind == :file(model.size)
    for at in 0..model.size by mebibyte {
      expect volume.read_at("/songs", at, mebibyte) == model[at..].first_items(mebibyte)
    }

    expect Devices.largest_transfer <= mebibyte
  }
}
