// Checks a step with another disk in a device's position, against no disk and against its own.

import homefs { BadDevices, Refusal, Volume }
import ../../devices { Device, DeviceFailure, Devices }
import ../../simulator { Rack }
import ../helpers { images, raw_bytes }
import ./model { Model, Step }
import ./runner { try_step }

type Answer = given(Refusal?) | failed

// What came of reading each file and then of a step, and what the other positions held afterward.
data Trial {
  reads: List<List<u8>?>,
  answer: Answer,
  others: List<List<u8>>,
  has_changed_disk: Bool,
}

// Mounts a copy of the devices, and then has this disk in a device's position, or with [], none.
fn try_with_disk(step: Step, model: Model, device: Device, disk: [u8]) -> Trial {
  var rack = Rack.from_images(images())
  var volume = with Devices = edit rack { Volume.mount() }
  _ = rack.unplug(device)
  rack.plug(device, copy disk)
  with Devices = edit rack {
    files = model.items.filter_map((path, item) => if item is :file(_) { copy path } else { none })
    reads = files.map(path => some(volume.read(path)) catch DeviceFailure(_) { none })
    answer: Answer = Answer.given(try_step(edit volume, step)) catch e {
      if e is DeviceFailure(failure) {
        expect failure.device == device
      } else {
        expect e is BadDevices(_)
      }

      :failed
    }

    var others = images()
    Trial { reads, answer, has_changed_disk: others.remove(device) != disk, others }
  }
}

pub fn check_stranger(step: Step, model: Model, device: Device, stranger: [u8]) {
  with_stranger = try_with_disk(step, model, device, stranger)
  expect not with_stranger.has_changed_disk
  expect with_stranger == try_with_disk(step, model, device, [])

  // Whatever gets an answer gets the right one, so it can't have needed the disk.
  with_own = try_with_disk(step, model, device, raw_bytes(device))
  for at, bytes in with_stranger.reads { expect bytes is none or bytes == with_own.reads[at] }
  if with_stranger.answer != :failed {
    expect Trial { ..with_stranger, reads: with_own.reads } == with_own
  }

  // And a step that has no use for the disk doesn't fail.
  if step is :join(_) | :set_standing(_, _) { expect with_stranger.answer != :failed }
}
