import ../simulator { Rack }
import ./erasing { write_labels }
import ./layout { device_size, measure }

fn labeled_images(volume_id: u64) -> List<List<u8>> {
  var rack = Rack.new([device_size(2), device_size(2)])
  origin = Origin { volume_id, device_count: 2, generation: 1 }
  with Devices = edit rack { write_labels(origin, measure()) }
  rack.cut_power(each(0..3))
  [copy rack.image(0), copy rack.image(1)]
}

fn check(take images: List<List<u8>>) {
  with Devices = Rack.from_images(images) { _ = Roster.load().identify_disks() }
}

test "devices that are swapped, missing, foreign, resized or blank are refused" {
  ours = labeled_images(1)
  theirs = labeled_images(2)
  expect check(ours) succeeds
  expect check([ours[1], ours[0]]) fails :out_of_place(0)
  expect check([ours[0]]) fails :wrong_count
  expect check([ours[0], theirs[1]]) fails :out_of_place(1)
  expect check([ours[0], copy ours[1][..device_size(1)]]) fails :bad_size(1)
  expect check([ours[0], List.filled(device_size(2), u8(0))]) fails :not_formatted(1)
}

test "so is a device that was formatted under the same id with another number of them" {
  var rack = Rack.new([device_size(2), device_size(2), device_size(2)])
  origin = Origin { volume_id: 1, device_count: 3, generation: 1 }
  with Devices = edit rack { write_labels(origin, measure()) }
  expect check([labeled_images(1)[0], copy rack.image(1)]) fails :wrong_count
}
