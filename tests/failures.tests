// Each kind of change, with a device failing at each of its calls.

import homefs { Volume }
import ../devices { DeviceFailure, Devices }
import ./helpers { format_first, only, rack_of }
import ./interruptions { Interruption, finishes }

with Devices = rack_of([8, 8, 8, 8, 8])

type Change =
  | make_folder
  | create
  | overwrite
  | write_at
  | append
  | resize
  | remove
  | remove_all
  | rename
  | move
  | set_rule
  | set_root_rule
  | relocate
  | set_standing
  | join
  | remove_device

// The directory and the file in /iwi are waiting to be relocated. Device 3 is ready to be removed,
// and device 4 to join.
fn volume_in_mid_relocation() -> Volume {
  var volume = format_first(4)
  _ = volume.set_standing(3, :retiring)
  volume.make_folder("/iwi", only([0]))
  volume.make_folder("/iwi/hapū")
  volume.save("/iwi/songs", "waiata")
  _ = volume.set_rule("/iwi", only([1, 2]))
  volume
}

fn make(edit volume: Volume, change: Change) {
  match change {
    :make_folder => volume.make_folder("/iwi/whānau")
    :create => volume.save("/iwi/stories", "pūrākau")
    :overwrite => volume.save("/iwi/songs", "haka")
    :write_at => volume.write_at("/iwi/songs", 1, "haka")
    :append => volume.append("/iwi/songs", "haka")
    :resize => volume.resize("/iwi/songs", 3)
    :remove => volume.remove("/iwi/songs")
    :remove_all => { _ = volume.remove_all("/iwi") }
    :rename => { _ = volume.move("/iwi/songs", "/iwi/chants") }
    :move => { _ = volume.move("/iwi/songs", "/iwi/hapū/songs") }
    :set_rule => { _ = volume.set_rule("/iwi/hapū", only([2])) }
    :set_root_rule => { _ = volume.set_rule("/", only([2])) }
    :relocate => { _ = volume.relocate() }
    :set_standing => { _ = volume.set_standing(2, :retiring) }
    :join => { _ = volume.join(:shared) }
    :remove_device => volume.remove_device(3)
  }
}

fn calls_that_change_devices() -> Size {
  Devices.write.calls.size + Devices.wipe.calls.size + Devices.flush.calls.size
}

fn expect_every_call_refused(edit volume: Volume) {
  calls = calls_that_change_devices()
  for change in Change.all { expect make(edit volume, change) fails :needs_mount }
  expect volume.read("/iwi/songs") fails :needs_mount
  expect volume.read_at("/iwi/songs", 0, 1) fails :needs_mount
  expect volume.list("/") fails :needs_mount
  expect volume.info("/") fails :needs_mount
  expect volume.audit() fails :needs_mount
  expect volume.progress() fails :needs_mount
  expect volume.list_devices() fails :needs_mount
  expect volume.free_blocks(volume.devices) fails :needs_mount
  expect calls_that_change_devices() == calls
}

test "once a change has failed on a device, every call is refused until the next mount" {
  change = each(Change.all)
  var volume = volume_in_mid_relocation(), interruption = Interruption {}
  has_returned = with Devices = edit interruption { finishes(() => make(edit volume, change)) }
  if has_returned {
    expect interruption.working_calls > 0 and volume.progress() succeeds
    return
  }

  // A failure while the change was still only reading needs no mount.
  if not interruption.has_only_read { expect_every_call_refused(edit volume) }
  expect Volume.mount().relocate() == :done
}

test "a failure that only a read meets leaves the volume usable" {
  var volume = volume_in_mid_relocation()
  Devices.fail_after(0)
  expect volume.read("/iwi/songs") fails DeviceFailure(_)
  expect volume.append("/iwi/songs", "!") fails DeviceFailure(_)

  Devices.reconnect()
  volume.append("/iwi/songs", "!")
  expect volume.read("/iwi/songs") == "waiata!".bytes
}

// Every name, rule and file below a folder, and every device's standing.
fn describe(volume: Volume, path: Str = "") -> List<Text> {
  var lines = volume.list_devices().map(report => "{report.device} is {report.standing}")
  for info in volume.list("/{path}") {
    inner = "{path}/{info.name}"
    lines.push("{inner} may be on {info.permitted}")
    match info.kind {
      :file(_) => lines.push(volume.read(inner).utf8_lossy())
      :folder(_) => lines.append(describe(volume, inner))
    }
  }

  lines
}

test "a single call that fails is reported, and the change is made wholly or not at all" {
  change = each(Change.all)
  var volume = volume_in_mid_relocation()
  before = describe(volume)
  make(edit volume, change)
  after = describe(volume)

  volume = volume_in_mid_relocation()
  var interruption = Interruption { fault: each(:lost_call, :lost_reply) }
  is_reported = with Devices = edit interruption {
    make(edit volume, change) fails DeviceFailure(_)
  }

  expect is_reported == interruption.has_struck
  recovered = describe(Volume.mount())
  expect recovered == after or (is_reported and recovered == before)
}
