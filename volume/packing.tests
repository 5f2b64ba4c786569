import random

const device_count = 6

// No packing can place more than a set of devices has room for, plus the blocks that can go
// elsewhere. The best one places the least of these amounts.
fn most_that_fit(needs: [Need], room: [Size]) -> Int {
  var most = Int.max_value()
  for bits in 0..1 << device_count {
    devices = DeviceSet { bits: u64(bits) }
    elsewhere = needs.sum(need => if devices.has_all(need.permitted) { 0 } else { need.blocks })
    most = min(most, devices.list().sum(device => room[device]) + elsewhere)
  }

  most
}

test "the shares keep to the needs and the room, and place as many blocks as can be" (seed: u32) {
  var rng = random.new(seed)
  rules = List.filled_by((1 << device_count) - 1, at => DeviceSet { bits: u64(at + 1) })
  needs = rng.sample(rules.filter(rule => rule.count() <= 3), rng.below(12))
    .map(permitted => Need { permitted, blocks: rng.between(1, 20) })
  free = List.filled_by(device_count, _ => Size(rng.below(20)))
  leaving = List.filled_by(device_count, _ => Size(rng.below(10)))
  room = List.filled_by(device_count, device => Size(free[device] + leaving[device]))

  shares = pack(needs, free, leaving)
  expect shares.all(share => share.blocks > 0 and share.permitted.has(share.device))
  for need in needs {
    given = shares.filter(share => share.permitted == need.permitted)
    expect given.sum(share => share.blocks) <= need.blocks
  }

  var can_move_now = 0
  for device in 0..device_count {
    taken = shares.filter(share => share.device == device).sum(share => share.blocks)
    expect taken <= room[device]
    can_move_now += min(taken, free[device])
  }

  expect shares.sum(share => share.blocks) == most_that_fit(needs, room)
  expect can_move_now == most_that_fit(needs, free)
}

test "if there's too little room, the need with the fewest devices gets it" {
  wide = Need { permitted: DeviceSet.of([0, 1]), blocks: 5 }
  narrow = Need { permitted: DeviceSet.of([0]), blocks: 5 }
  expect pack([wide, narrow], [5, 0], [0, 0])
    == [Share { permitted: narrow.permitted, device: 0, blocks: 5 }]
}
