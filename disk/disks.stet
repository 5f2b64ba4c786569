// Answers "is this our disk?". A disk is a device's own just if it has that device's label.
//
// A mount and a join put each device's label on record here. Disks may be changed between any two
// of a volume's calls, so each call compares the label again before it uses a device. No call has
// to remember that, since the check is in each of the ways that it has to reach one:
//
//   a block              Store.checked_runs
//   a directory's slot   journal.fill, which can't be called without the Disks
//   a transit slot       transit.begin_creation and begin_removal, likewise
//   device 0             the lease, which the call checks before anything else
//   a whole disk         check_leaving for a removal, and Roster.check_newcomer for a join

import ../devices { Device, DeviceFailure }
import ../errors { BadDevices, Damage }
import ./labels { Label, Origin, RawLabel }
import ./layout { Layout }

// The labels are kept encoded, so that a check needn't work out a checksum.
pub type Disks { labels: List<RawLabel?> }

// With no label on record, this will only do for device 0, which has the volume's own records.
pub fn Disks.new() -> Disks { Disks { labels: [] } }

pub fn Disks.add(edit self, own: Label) {
  @labels.grow_to(Int(own.number) + 1, none)
  @labels[own.number] = own.encode()
}

// For a mount, which knows a device only by its volume's origin and by when it joined. Adds the
// device if its own disk is there, and returns its layout.
pub fn Disks.identify(edit self, device: Device, origin: Origin, joined_in: u32) -> Layout {
  (found, measured) = labels.inspect(device)
  own = Label {
    ..Label.new(origin_for(found, origin), device, measured, joined_in),
    version: found.version,
  }

  // A label that differs only in its generation is on an image from before or after a format, and
  // the same ids may have been given on both sides of that.
  if not is_own(found, measured, own) { fail Damage.inconsistent }
  @add(own)
  measured
}

// A device that joined before there were generations wasn't given the volume's (see formats.stet).
fn origin_for(found: Label, origin: Origin) -> Origin {
  is_missing = found.origin.generation == 0 and found.joined_in != 0
  if is_missing { Origin { ..origin, generation: 0 } } else { origin }
}

// For each use of a device. Fails as an empty position does, unless its own disk is there. Device
// 0's label may change, so it's left to the lease, which every such call has already checked.
pub fn Disks.check(self, device: Device) {
  if device != 0 and @labels[device] != labels.read_raw(device) { fail DeviceFailure { device } }
}

// For the removal of a device, whose caller is about to unplug it, and is told what's wrong.
pub fn Disks.check_leaving(self, device: Device) {
  own = Label.decode(@labels[device] else panic("it's on record")) else panic("it was encoded")
  (found, measured) = labels.inspect(device)
  if not is_own(found, measured, own) { fail BadDevices.out_of_place(device) }
}

// Whether the label that was found is a device's own. This fails instead if it can name the slip.
// Rules name devices by number, so two that had changed places would each get the other's material.
fn is_own(found: Label, measured: Layout, own: Label) -> Bool {
  if found.origin.volume_id != own.origin.volume_id
      or found.number != own.number
      or found.joined_in != own.joined_in {
    fail BadDevices.out_of_place(own.number)
  }

  if found.origin.device_count != own.origin.device_count { fail BadDevices.wrong_count }
  if found.block_count != measured.block_count { fail BadDevices.bad_size(own.number) }
  found == own
}
