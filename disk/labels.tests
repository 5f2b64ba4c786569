import codec

test "a label reads back as it was written" (label: Label) {
  expect Label.decode(label.encode()) == label
}

test "each field lies where devices that have already been written have it" {
  origin = Origin { volume_id: 0x11, device_count: 0x44, generation: 0x66 }
  label = Label { origin, number: 0x33, block_count: 0x22, joined_in: 0x55 }
  bytes = label.encode()
  expect bytes.starts_with("homefs 2")
  expect codec.hex(bytes[8..28]) == "1100000000000000220000003344550000006600"
}
