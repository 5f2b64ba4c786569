// Device 0 is shared, and devices 1 and 2 are reserved.
const open = Access { permitted: DeviceSet.of([0]), nameable: DeviceSet.of([0, 1, 2]) }

fn ruled(devices: [Device]) -> Body { :folder(DeviceSet.of(devices)) }

test "a first rule may reach the reserved devices, and an inner one only narrows" {
  expect narrow(open, :folder(none)) == open and narrow(open, :file(FileState {})) == open

  iwi = narrow(open, ruled([0, 1, 3]))
  expect iwi.permitted == DeviceSet.of([0, 1]) and narrow(iwi, :folder(none)) == iwi
  expect narrow(iwi, ruled([1, 2])).permitted == DeviceSet.of([1])
}
