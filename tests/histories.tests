// Random histories on small devices, which often fill up. histories/ has the author of their steps,
// the runner, the checks and the model.

import homefs { Volume }
import random
import ../devices { DeviceFailure, Devices }
import ./helpers { format_first, rack_of }
import ./histories/author { Author, capacities }
import ./histories/checks {
  check_devices, check_refusal, check_relocation, check_writes, expect_stopped,
}
import ./histories/model { Model, device_count, first_count }
import ./histories/runner { contents_of, try_step }
import ./histories/strangers { check_stranger }
import ./interruptions { draw_point, finishes }

with Devices = rack_of(capacities)

test "a volume agrees with the model, and keeps every rule" (seed: u32) {
  set_time_limit(120s)
  var author = Author { rng: random.new(seed) }
  var model = Model {}
  var volume = format_first(first_count)
  for _ in 0..100 {
    step = author.next_step(model)
    before = volume.audit()
    first_write = Devices.write.calls.size
    first_wipe = Devices.wipe.calls.size
    if try_step(edit volume, step) is some(refusal) {
      expect Devices.write.calls.size == first_write and Devices.wipe.calls.size == first_wipe
      if model.after(step) is not none { check_refusal(volume, model, step, refusal) }
    } else {
      model = model.after(step) else panic("{step} should have been refused")
    }

    check_writes(model, step, first_write)
    if step is :relocate(limit) { check_relocation(volume, before, limit, first_write) }
    if author.rng.chance(0.2) {
      Devices.cut_power(author.rng.below(1000))
      volume = Volume.mount()
    }

    expect contents_of(volume) == model
    check_devices(volume, model)
  }
}

test "a failure at any point leaves the state before the step or after it" (seed: u32) {
  set_time_limit(120s)
  var author = Author { rng: random.new(seed) }
  var model = Model {}
  var volume = format_first(first_count)
  for _ in 0..100 {
    step = author.next_step(model)
    first_write = Devices.write.calls.size
    working_calls = draw_point(edit author.rng, usual: 45)
    Devices.fail_after(working_calls)
    refusal = try_step(edit volume, step) catch DeviceFailure(_) {
      // The power may or may not have failed too, and the mount itself may be interrupted.
      loop {
        if author.rng.chance(0.7) { Devices.cut_power(author.rng.below(1000)) }
        Devices.fail_after(draw_point(edit author.rng, usual: 100))
        if finishes(() => { volume = Volume.mount() }) { break }
      }

      // This shows whether the mount left anything that wasn't durable.
      Devices.cut_power(author.rng.below(1000))

      // The first call only checks for a later mount, and even a step that's refused makes it.
      outcome = if working_calls == 0 { some(copy model) } else { model.after(step) }
      intended = outcome else panic("{step} should have been refused")
      check_writes(intended, step, first_write)
      if contents_of(volume) == intended { model = intended }
      expect contents_of(volume) == model
      check_devices(volume, model)
      continue
    }

    Devices.reconnect()
    if refusal is none {
      model = model.after(step) else panic("{step} should have been refused")
    }

    check_writes(model, step, first_write)
  }
}

test "of all the volumes that a program holds, only the latest uses the devices" (seed: u32) {
  set_time_limit(120s)
  var author = Author { rng: random.new(seed) }
  var model = Model {}
  var volume = format_first(first_count)
  var older = List<Volume>(), id: u64 = 1, may_be_stopped = false
  for _ in 0..60 {
    match author.rng.below(40) {
      0 => {
        // The ids go back and forth, so a format may bring back an older volume's.
        id = 3 - id
        older.push(replace(edit volume, format_first(first_count, id)))
        for spare in first_count..device_count {
          Devices.wipe(spare, 0, Devices.sizes()[spare])
          Devices.flush(spare)
        }

        (model, may_be_stopped) = (Model {}, false)
      }
      1..=12 => {
        if author.rng.chance(0.5) { Devices.fail_after(draw_point(edit author.rng, usual: 80)) }
        may_be_stopped = not finishes(() => older.push(replace(edit volume, Volume.mount())))
        Devices.reconnect()
      }
      13..=20 => Devices.cut_power(author.rng.below(1000))
      else => {}
    }

    step = author.next_step(model)
    for edit stale in older { expect_stopped(edit stale, step, model) }

    first_write = Devices.write.calls.size
    match try_step(edit volume, step) {
      none => model = model.after(step) else panic("{step} should have been refused")
      some(:needs_mount) => {
        expect may_be_stopped
        expect_stopped(edit volume, step, model)
        continue
      }
      some(refusal) => if model.after(step) is not none {
        check_refusal(volume, model, step, refusal)
      }
    }

    check_writes(model, step, first_write)
    expect contents_of(volume) == model
  }

  volume = Volume.mount()
  expect contents_of(volume) == model
  check_devices(volume, model)
}

test "any disk but a device's own is as good as none, and is left alone" (seed: u32) {
  set_time_limit(120s)
  var author = Author { rng: random.new(seed) }
  var model = Model {}
  var volume = format_first(first_count)
  for at in 0..60 {
    step = author.next_step(model)
    if at >= 20 and author.rng.chance(0.25) {
      device = volume.devices.list()[author.rng.below(volume.devices.count())]
      if device != 0 { check_stranger(step, model, device, author.stranger(device)) }
    }

    if try_step(edit volume, step) is none {
      model = model.after(step) else panic("{step} should have been refused")
    }
  }
}
