expect "{DeviceSet.of([63, 0, 5, 0])}" == "[0, 5, 63]"
expect DeviceSet.of([]).is_empty()

test "a DeviceSet agrees with a plain list" (left: List<Device>, right: List<Device>) {
  a = DeviceSet.of(left)
  b = DeviceSet.of(right)
  expect a.list() == Set.of(left).keys().sorted()
  expect a.count() == Set.of(left).size
  expect a.has_all(b) == right.all(device => left.has(device))
  expect a.difference(b).list() == a.list().filter(device => not right.has(device))
  expect a.intersection(b).list() == a.list().filter(device => right.has(device))
}
