test "a device gives back what was written, and zeros where it was wiped" {
  var rack = Rack.new([4, 6]), seen = [u8(9); 5]
  with Devices = edit rack {
    expect Devices.sizes() == [4, 6]
    Devices.write(1, 1, "abcd")
    Devices.wipe(1, 2, 2)
    Devices.read(1, 1, edit seen)
  }

  expect seen == ['a', 0, 0, 'd', 0]
  expect rack.bytes_written(0) == 0 and rack.bytes_written(1) == 4
  expect Rack.from_images([copy rack.image(1)]).image(0) == rack.image(1)
}

test "a power cut keeps what was flushed, and may keep, lose or tear the rest" {
  var outcomes = Set<Text>()
  for seed in 0..100 {
    var rack = Rack.new([4])
    with Devices = edit rack {
      Devices.write(0, 0, "aaaa")
      Devices.flush(0)
      Devices.write(0, 2, "bb")
    }

    rack.cut_power(seed)
    outcomes.add(rack.image(0).utf8_lossy())
  }

  expect outcomes == Set<Text>.of(["aaaa", "aaab", "aaba", "aabb"])
}

test "a power cut may undo a wipe that wasn't flushed" {
  var outcomes = Set<List<u8>>()
  for seed in 0..100 {
    var rack = Rack.from_images([['a', 'a']])
    with Devices = edit rack { Devices.wipe(0, 0, 2) }
    rack.cut_power(seed)
    outcomes.add(copy rack.image(0))
  }

  expect outcomes == Set<List<u8>>.of([['a', 'a'], ['a', 0], [0, 'a'], [0, 0]])
}

test "calls fail from the chosen one on, until the rack is reconnected" {
  var rack = Rack.new([1])
  rack.fail_after(1)
  with Devices = edit rack {
    Devices.write(0, 0, "a")
    expect Devices.write(0, 0, "b") fails DeviceFailure { device: 0 }
    expect Devices.flush(0) fails DeviceFailure { device: 0 }
  }

  rack.reconnect()
  with Devices = edit rack { Devices.flush(0) }
  expect rack.image(0) == "a".bytes
}

test "a device can be moved to another position, and calls to an empty one fail" {
  var rack = Rack.from_images([['a'], ['b', 'c']])
  disk = rack.unplug(1)
  rack.plug(3, disk)
  with Devices = edit rack {
    expect Devices.sizes() == [1, 0, 0, 2]
    Devices.write(3, 0, "B")
    device = each(1, 2, 4)
    expect Devices.write(device, 0, "x") fails DeviceFailure { device }
  }

  rack.plug(1, ['d'])
  expect rack.image(1) == "d".bytes and rack.image(3) == "Bc".bytes
}

test "a read that goes past a device's end fails" with Devices = Rack.new([2]) {
  var bytes = [u8(0); 2]
  expect Devices.read(0, 0, edit bytes) succeeds
  expect Devices.read(0, each(1, 5), edit bytes) fails DeviceFailure { device: 0 }
}

test "so does a write or a wipe, which changes nothing" with Devices = Rack.new([2]) {
  Devices.write(0, 0, "ab")
  offset = each(1, 5)
  expect Devices.write(0, offset, "nn") fails DeviceFailure { device: 0 }
  expect Devices.wipe(0, offset, 2) fails DeviceFailure { device: 0 }
  expect Devices.image(0) == "ab".bytes
}
