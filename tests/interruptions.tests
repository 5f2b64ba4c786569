// How a test interrupts some work at each of its calls to a device:
//
//   has_returned = with Devices = Interruption {} { finishes(() => volume.save(path, bytes)) }
//
// The test is then run once for each of those calls, and once more with no interruption. Nothing
// counts the calls, so no test can stop short of the last. A random test tries just one point:
//
//   Devices.fail_after(draw_point(edit rng, usual: 30))
//   has_returned = finishes(() => volume.save(path, bytes))

import random { Rng }
import ../devices { Device, DeviceFailure, Devices }

pub type Fault =
  | outage      // Every call fails from this one on, as when the power goes.
  | lost_call   // Only this call fails, which shows up a failure that's ignored.
  | lost_reply  // The same, but the call takes effect anyway.

// Wraps the devices.
pub data Interruption {
  fault: Fault = :outage,
  has_struck: Bool = false,
  working_calls: Int = 0,      // How many it let through before it struck.
  has_only_read: Bool = true,  // This goes by the calls that were tried, even one that failed.
}

fn Interruption.call(edit self, device: Device, work: fn() fails DeviceFailure) {
  if @has_struck {
    if @fault == :outage { fail DeviceFailure { device } }
  } else if each(true, false) {
    @has_struck = true
    if @fault == :lost_reply { work() }
    fail DeviceFailure { device }
  } else {
    @working_calls += 1
  }

  work()
}

fn Interruption.change(edit self, device: Device, work: fn() fails DeviceFailure) {
  @has_only_read = false
  @call(device, work)
}

pub Interruption is Devices {
  forward sizes

  fn read(edit self, device: Device, offset: Size, edit into: [u8]) {
    @call(device, () => Devices.read(device, offset, edit into))
  }

  fn write(edit self, device: Device, offset: Size, bytes: [u8]) {
    @change(device, () => Devices.write(device, offset, bytes))
  }

  fn wipe(edit self, device: Device, offset: Size, size: Size) {
    @change(device, () => Devices.wipe(device, offset, size))
  }

  fn flush(edit self, device: Device) { @change(device, () => Devices.flush(device)) }
}

// How many calls to let through. It's mostly fewer than `usual`, but it has no limit, so work that
// comes to make more calls can still be interrupted at its last.
pub fn draw_point(edit rng: Rng, usual: Size) -> Size {
  var calls = rng.below(usual)
  while rng.chance(0.1) { calls += rng.below(usual) }
  calls
}

// Returns false if an outage cuts the work off. Any other failure fails the test.
pub fn finishes<E>(work: fn() fails E | DeviceFailure) -> Bool fails E {
  work() catch DeviceFailure(_) {
    var probe = [u8(0)]
    expect Devices.read(0, 0, edit probe) fails DeviceFailure(_)
    return false
  }

  true
}
