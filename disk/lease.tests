import random
import ../simulator { Rack }
import ../tests/interruptions { Interruption, draw_point, finishes }

with Devices = Rack.new([layout.device_size(1)])

test "a lease that has been followed by another never comes back, however many are torn" (
  seed: u32,
) {
  var rng = random.new(seed), latest = Lease.acquire(), ended = List<Lease>()
  for _ in 0..30 {
    Devices.fail_after(draw_point(edit rng, usual: 9))
    _ = finishes(() => ended.push(replace(edit latest, Lease.acquire())))
    if rng.chance(0.8) { Devices.cut_power(rng.below(1000)) } else { Devices.reconnect() }
    for lease in ended { expect not lease.is_current() }
  }
}

test "a lease outlasts a power cut, and damage to either copy doesn't turn the count back" {
  earlier = [Lease.acquire(), Lease.acquire(), Lease.acquire()]
  Devices.cut_power(each(0..3))
  expect earlier[2].is_current()

  Devices.wipe(0, counts_offset + each(0, count_size), count_size)
  _ = Lease.acquire()
  for lease in earlier { expect not lease.is_current() }
}

test "two attempts that are interrupted can't leave both copies torn" {
  earlier = [Lease.acquire(), Lease.acquire()]
  for _ in 0..2 {
    _ = with Devices = Interruption {} {
      finishes(() => { _ = Lease.acquire() })
    }
  }

  Devices.cut_power(each(0..20))
  _ = Lease.acquire()
  for lease in earlier { expect not lease.is_current() }
}
