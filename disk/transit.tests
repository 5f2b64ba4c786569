import ../simulator { Rack }
import ../tests/interruptions { Interruption, finishes }

const old_slot = Slot { device: 0, offset: 5000 }

with Devices = Rack.new([layout.device_size(1), layout.device_size(1)])

fn is_blank(device: Device) -> Bool { records.is_blank(Devices.image(device)) }

fn owners() -> List<u64> { entries(layout.measure()).map(held => held.id) }

test "a removal from a forbidden device writes only to a permitted one, and leaves nothing" {
  Devices.write(0, old_slot.offset, encode(7))
  slot = begin_removal(disks.as_found(), DeviceSet.of([1]), 7, old_slot)
  expect is_blank(0) and owners() == [7]

  finish(slot)
  Devices.cut_power(each(0..3))
  expect is_blank(0) and is_blank(1) and Devices.bytes_written(0) == slot_size
}

test "a creation's entry is durable once it has been made, and is wiped even if it's torn" {
  own = disks.as_found()
  has_returned = with Devices = Interruption {} {
    finishes(() => { _ = begin_creation(own, DeviceSet.of([1]), 7) })
  }

  Devices.cut_power(each(0..8))
  found = owners()
  expect found == [7] or (found.is_empty() and not has_returned)

  finish_all(layout.measure())
  expect is_blank(1) and Devices.bytes_written(0) == 0
}
