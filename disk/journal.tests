import ../simulator { Rack }
import ../tests/interruptions { Interruption, finishes }

const old_slot = Slot { device: 0, offset: 5000 }
const new_slot = Slot { device: 1, offset: 6000 }
const old_bytes = [u8('o'); slot_size]
const new_bytes = [u8('n'); slot_size]

fn images_with(slot: Slot, bytes: [u8]) -> List<List<u8>> {
  var images = List.filled(2, List.filled(layout.device_size(1), u8(0)))
  images[slot.device][slot.offset..slot.offset + slot_size].copy_from(bytes)
  images
}

fn rack_with(slot: Slot, bytes: [u8]) -> Rack { Rack.from_images(images_with(slot, bytes)) }

test "an entry moves wholly or not at all, and the device that it leaves is never written"
    with Devices = rack_with(old_slot, old_bytes) {
  own = disks.as_found()
  has_returned = with Devices = Interruption {} {
    finishes(() => fill(own, DeviceSet.of([1]), new_slot, new_bytes, old_slot))
  }

  Devices.cut_power(each(0..8))
  foreseen = peek(new_slot)
  recover(layout.measure())
  expect peek(new_slot) == foreseen

  images = [copy Devices.image(0), copy Devices.image(1)]
  expect images == images_with(new_slot, new_bytes)
    or (not has_returned and images == images_with(old_slot, old_bytes))
  expect Devices.bytes_written(0) == 0
}

// That's how the first format removed an entry.
test "an entry that fills no slot is replayed too" with Devices = rack_with(old_slot, old_bytes) {
  var record = new_record(old_slot)
  records.stamp(edit record)
  Devices.write(1, journal_offset, record)
  recover(layout.measure())
  expect records.is_blank(Devices.image(0)) and records.is_blank(Devices.image(1))
}

test "an entry that points outside the devices is damage"
    with Devices = rack_with(old_slot, old_bytes) {
  var record =
    new_record(each(Slot { device: 2, offset: 5000 }, Slot { device: 1, offset: 1 << 40 }))
  records.stamp(edit record)
  Devices.write(0, journal_offset, record)
  expect recover(layout.measure()) fails Damage.bad_bytes(0, journal_offset)
}

test "an entry that points to a removed device is damage"
    with Devices = rack_with(old_slot, old_bytes) {
  var record = new_record(new_slot)
  records.stamp(edit record)
  Devices.write(0, journal_offset, record)
  expect recover([layout.measure()[0], layout.removed]) fails Damage.bad_bytes(0, journal_offset)
}

test "an entry that would fill a slot past the device's end is damage"
    with Devices = rack_with(old_slot, old_bytes) {
  var record = new_record(none)
  record.store_le64(fill_at, u64(layout.device_size(1) - slot_size + 1))
  records.stamp(edit record)
  Devices.write(0, journal_offset, record)
  expect recover(layout.measure()) fails Damage.bad_bytes(0, journal_offset)
}
