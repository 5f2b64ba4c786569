import ../simulator { Rack }

const first = Slot { device: 0, offset: 100 }
const songs = Entry { id: 7, name: "songs", body: :folder(none) }

with Devices = Rack.new([2 * block_size])

test "a slot is blank, an entry or damage, whatever the others are" {
  last = slots_per_block - 1
  Devices.write(0, first.offset + last * slot_size, songs.encode())
  expect DirectoryBlock.read(first).entries() == [songs]

  Devices.write(0, first.offset + slot_size, "!")
  block = DirectoryBlock.read(first)
  expect block.entry(0) is none and block.entry(last) == songs
  expect block.entry(1) fails Damage.bad_bytes(0, first.offset + slot_size)
}

test "a slot that has to hold an entry is damaged if it's blank" {
  expect read_entry(first) fails Damage.bad_bytes(0, first.offset)
  Devices.write(0, first.offset, songs.encode())
  expect read_entry(first) == songs
}
