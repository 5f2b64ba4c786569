// Simulated devices, which live in memory and can lose power.

pub module

import random
import ./devices { Device, DeviceFailure, Devices }
import ./disk/records { is_blank }

// A change that hasn't been flushed, so that a power cut may still undo it. `before` is what it
// replaced, or none if that was all zeros.
type Unflushed { offset: Size, size: Size, before: List<u8>? }

type Drive { bytes: List<u8>, unflushed: List<Unflushed> = [], bytes_written: Int = 0 }

// A provider of Devices.
pub type Rack { drives: List<Drive>, calls_until_failure: Size? = none }

// Makes blank devices with these sizes, in bytes.
pub fn Rack.new(sizes: [Size]) -> Rack {
  Rack { drives: sizes.map(size => Drive { bytes: List.filled(size, u8(0)) }) }
}

// Makes devices that hold these bytes, such as ones that were saved from `image`.
pub fn Rack.from_images(take images: List<List<u8>>) -> Rack {
  var drives = List<Drive>()
  for bytes in take images { drives.push(Drive { bytes }) }
  Rack { drives }
}

// Puts a device that holds these bytes in an empty position, which may be past the last.
pub fn Rack.plug(edit self, position: Size, take bytes: List<u8>) {
  require @is_empty_at(position)

  @drives.grow_to(position + 1, Drive { bytes: [] })
  @drives[position] = Drive { bytes }
}

// Takes a device out, and returns its bytes. To lose what wasn't flushed, cut the power first.
pub fn Rack.unplug(edit self, position: Size) -> List<u8> {
  require not @is_empty_at(position)

  replace(edit @drives[position], Drive { bytes: [] }).bytes
}

// Every byte of a device, as someone who took it away would see it.
pub fn Rack.image(self, position: Size) -> [u8] { @drives[position].bytes }

// How many bytes have ever been written to a device. Wipes don't count.
pub fn Rack.bytes_written(self, device: Device) -> Int { @drives[device].bytes_written }

// Lets this many more reads, writes, wipes and flushes through, and fails all that come after.
pub fn Rack.fail_after(edit self, calls: Size) { @calls_until_failure = calls }

// Ends a failure without losing anything. What wasn't flushed still isn't durable.
pub fn Rack.reconnect(edit self) { @calls_until_failure = none }

// Turns the power off and on again, which also ends a failure. Each change that wasn't flushed is
// kept, lost or torn, as the seed decides.
pub fn Rack.cut_power(edit self, seed: Int) {
  var rng = random.new(seed)
  for edit drive in @drives {
    while drive.unflushed.pop() is some(change) {
      chance_of_loss = [0.0, 0.5, 1.0][rng.below(3)]
      for at in 0..change.size {
        if rng.chance(chance_of_loss) {
          drive.bytes[change.offset + at] = if change.before is some(bytes) { bytes[at] } else { 0 }
        }
      }
    }
  }

  @reconnect()
}

pub Rack is Devices {
  fn sizes(self) -> List<Size> { @drives.map(drive => drive.bytes.size) }

  fn read(edit self, device: Device, offset: Size, edit into: [u8]) {
    @count_call(device)
    @check_range(device, offset, into.size)
    into.copy_from(@drives[device].bytes[offset..offset + into.size])
  }

  fn write(edit self, device: Device, offset: Size, bytes: [u8]) {
    @count_call(device)
    @check_range(device, offset, bytes.size)
    edit drive = @drives[device]
    drive.remember(offset, bytes.size)
    drive.bytes[offset..offset + bytes.size].copy_from(bytes)
    drive.bytes_written += bytes.size
  }

  fn wipe(edit self, device: Device, offset: Size, size: Size) {
    @count_call(device)
    @check_range(device, offset, size)
    edit drive = @drives[device]
    drive.remember(offset, size)
    drive.bytes[offset..offset + size].fill(0)
  }

  fn flush(edit self, device: Device) {
    @count_call(device)
    @drives[device].unflushed.clear()
  }
}

fn Rack.is_empty_at(self, position: Size) -> Bool {
  position >= @drives.size or @drives[position].bytes.is_empty()
}

fn Rack.count_call(edit self, device: Device) {
  if @is_empty_at(device) { fail DeviceFailure { device } }
  left = @calls_until_failure else return
  if left == 0 { fail DeviceFailure { device } }
  @calls_until_failure = left - 1
}

fn Rack.check_range(self, device: Device, offset: Size, size: Size) {
  if offset + size > @drives[device].bytes.size { fail DeviceFailure { device } }
}

fn Drive.remember(edit self, offset: Size, size: Size) {
  bytes = @bytes[offset..offset + size]
  before = if is_blank(bytes) { none } else { some(copy bytes) }
  @unflushed.push(Unflushed { offset, size, before })
}
