// Relocates 10,000 folders that share a rule, and then 10,000 that each have their own. The second
// should take about as long as the first, and not a time that grows with the square of the rules.

import homefs { Volume, device_size }
import random
import ../devices { DeviceSet, Devices, max_devices }
import ../simulator { Rack }

const folders = 10_000

fn time_relocation(rule_count: Size) -> Duration {
  sizes = [device_size(2 * folders)] + List.filled(max_devices - 1, device_size(folders / 20))
  with Devices = Rack.new(sizes) {
    var volume = Volume.format(1)
    for n in 0..folders {
      volume.make_folder("/{n}", DeviceSet.of([0]))
      volume.save("/{n}/songs", "")

      // This names about half of the devices, and never device 0.
      var rng = random.new(n % rule_count)
      _ = volume.set_rule("/{n}", DeviceSet { bits: rng.next() & ~u64(1) })
    }

    start = Clock.monotonic()
    if volume.relocate() != :done { panic("expected that the relocation finishes") }
    Clock.monotonic() - start
  }
}

fn main() {
  with_one = time_relocation(1)
  with_many = time_relocation(folders)
  if with_many > with_one * 20 + 2s { panic("one rule took {with_one}, and many {with_many}") }
}
