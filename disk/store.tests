import random
import ../simulator { Rack }
import ../tests/interruptions { Interruption, finishes }

const both = DeviceSet.of([0, 1])
const first_tag = Tag { owner: 7, index: 2, version: 5 }
const sample = random.new(1).bytes(2 * block_size + 100)

fn new_rack() -> Rack { Rack.new([layout.device_size(2), layout.device_size(2)]) }

fn new_store() -> Store { Store.new(disks.as_found(), layout.measure()) }

test "bytes are spread over the devices, read back and found again" with Devices = new_rack() {
  var store = new_store()
  addresses = store.put(both, first_tag, sample)
  expect store.get(addresses, sample.size) == sample

  var reopened = new_store()
  survey = reopened.survey()
  expect survey.whole.map(found => found.address) == addresses and survey.unsealed.is_empty()
  expect survey.whole[2].tag == Tag { owner: 7, index: 4, version: 5 }
  expect reopened.room(both) == 1
}

test "a gap reads back as zeros, even from a free block that was damaged"
    with Devices = new_rack() {
  var store = new_store()
  for device, place in layout.measure() {
    for block in 0..2 {
      Devices.write(device, place.block_offset(u32(block)), "oops")
    }
  }

  position = each(0..3)
  bytes = sample[..2 * block_size]
  addresses = store.put(both, first_tag, bytes, Gap { position, count: 2 })
  split = position * block_size
  expect store.get(addresses, 4 * block_size)
    == bytes[..split] + List.filled(2 * block_size, u8(0)) + bytes[split..]
}

test "releasing blocks leaves no trace of them, even after a power cut" with Devices = new_rack() {
  var store = new_store()
  store.release(store.put(both, first_tag, sample))
  Devices.cut_power(each(0..4))
  expect records.is_blank(Devices.image(0)) and records.is_blank(Devices.image(1))
  expect store.room(both) == 4
}

test "damage to a block, a tag or a seal is reported" with Devices = new_rack() {
  var store = new_store(), reopened = new_store()
  addresses = store.put(both, first_tag, sample)
  place = layout.measure()[0]
  Devices.write(0, place.block_offset(1) + 9, "oops")
  expect store.get(addresses, sample.size) fails Damage.bad_bytes(0, place.block_offset(1))

  Devices.write(0, each(place.tag_offset(1), place.seal_offset(1)), "!")
  expect reopened.survey() fails Damage.bad_bytes(0, place.tag_offset(1))
}

test "after a power cut, sealed blocks are whole and every stray byte is in an unsealed one"
    with Devices = new_rack() {
  var interrupted = new_store()
  _ = with Devices = Interruption {} {
    finishes(() => interrupted.release(interrupted.put(both, first_tag, sample)))
  }

  Devices.cut_power(each(0..6))
  var store = new_store()
  survey = store.survey()
  for found in survey.whole {
    expected = sample.chunk_up_to(Int(found.tag.index - first_tag.index), block_size)
    expect store.get([found.address], expected.size) == expected
  }

  unsealed = survey.unsealed.map(block => block.address)
  store.release(unsealed + survey.whole.map(found => found.address))
  expect records.is_blank(Devices.image(0)) and records.is_blank(Devices.image(1))
}
