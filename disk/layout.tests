import ../simulator { Rack }

test "the regions follow each other, and end where the device does" (block_count: BlockCount) {
  layout = Layout { block_count }
  last = u32(block_count - 1)
  expect layout.seal_offset(0) == header_size
  expect layout.seal_offset(last) + 1 == layout.tag_offset(0)
  expect layout.tag_offset(last) + tag_size == layout.block_offset(0)
  expect layout.block_offset(last) + block_size == device_size(block_count)
}

test "a volume has 1 to 64 devices, each with room for a block" {
  smallest = device_size(1)
  with Devices = Rack.new([]) { expect measure() fails :wrong_count }
  with Devices = Rack.new(List<Size>.filled(65, smallest)) { expect measure() fails :wrong_count }
  with Devices = Rack.new(List<Size>.filled(64, smallest)) { expect measure().size == 64 }
  with Devices = Rack.new([smallest, smallest - 1]) { expect measure() fails :bad_size(1) }
}
