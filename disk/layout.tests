import ../devices { DeviceFailure }
import ../simulator { Rack }
import ./roster { Roster }

test "the regions follow each other, and end where the device does" (block_count: BlockCount) {
  layout = Layout { block_count }
  last = u32(block_count - 1)
  expect layout.seal_offset(0) == header_size
  expect layout.seal_offset(last) + 1 == layout.tag_offset(0)
  expect layout.tag_offset(last) + tag_size == layout.block_offset(0)
  expect layout.block_offset(last) + block_size == device_size(block_count)
}

test "a volume has 1 to 64 devices, each with room for a block" {
  smallest = device_size(1)
  with Devices = Rack.new([]) { expect measure() fails :wrong_count }
  with Devices = Rack.new(List<Size>.filled(65, smallest)) { expect measure() fails :wrong_count }
  with Devices = Rack.new(List<Size>.filled(64, smallest)) { expect measure().size == 64 }
  with Devices = Rack.new([smallest, smallest - 1]) { expect measure() fails :bad_size(1) }
}

fn labeled_images(volume_id: u64) -> List<List<u8>> {
  var rack = Rack.new([device_size(2), device_size(2)])
  origin = Origin { volume_id, device_count: 2, generation: 1 }
  with Devices = edit rack { write_labels(origin, measure()) }
  rack.cut_power(each(0..3))
  [copy rack.image(0), copy rack.image(1)]
}

fn check(take images: List<List<u8>>) {
  with Devices = Rack.from_images(images) { _ = Roster.load().identify_disks() }
}

test "devices that are swapped, missing, foreign, resized or blank are refused" {
  ours = labeled_images(1)
  theirs = labeled_images(2)
  expect check(ours) succeeds
  expect check([ours[1], ours[0]]) fails :out_of_place(0)
  expect check([ours[0]]) fails :wrong_count
  expect check([ours[0], theirs[1]]) fails :out_of_place(1)
  expect check([ours[0], copy ours[1][..device_size(1)]]) fails :bad_size(1)
  expect check([ours[0], List.filled(device_size(2), u8(0))]) fails :not_formatted(1)
}

test "erasing leaves nothing but the count of mounts"
    with Devices = Rack.from_images(List.filled(2, List.filled(9000, u8(7)))) {
  _ = erase(measure())
  Devices.cut_power(each(0..3))
  for at, byte in Devices.image(0) {
    expect byte == if counts_offset <= at < counts_end { 7 } else { 0 }
  }

  expect records.is_blank(Devices.image(1))
}

test "erasing touches nothing else until every label has gone"
    with Devices = Rack.from_images(List.filled(2, List.filled(9000, u8(7)))) {
  Devices.fail_after(each(0..=15))
  _ = erase(measure()) succeeds
  Devices.cut_power(each(0..3))
  expect [0, 1].all(device => not Devices.image(device)[label_size..].has(0))
    or [0, 1].all(device => records.is_blank(Devices.image(device)[..label_size]))
}
