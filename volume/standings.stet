// The volume's devices, and who may use each.

part of homefs

// The standings that a device can join with.
pub table FirstStanding | standing: Standing {
  shared                | :shared
  reserved              | :reserved
}

// `used` and `free` count blocks.
pub data DeviceReport { device: Device, standing: Standing, used: Size, free: Size }

// Reports on each of the volume's devices, in order of number.
pub fn Volume.list_devices(self) -> List<DeviceReport> fails Refusal {
  @check_mounted()
  @devices.list().map(device => DeviceReport {
    device,
    standing: @standing(device),
    used: @store.used(device),
    free: @store.room(DeviceSet.of([device])),
  })
}

// Gives a device a new standing. Like a rule, it binds every write from now on, and blocks that
// already break it stay readable until `relocate` moves them.
pub fn Volume.set_standing(edit self, device: Device, standing: Standing) -> Progress
    fails DeviceFailure | Refusal uses Devices {
  claim before Devices.write(written, _, _) { written == 0 }
  claim if succeeds { (result == :done) == @is_all_home() }
  claim if succeeds {
    (old @roster).changes_only(device, standing, @roster) and (old @tree).keeps_everything(@tree)
  }

  @check_latest()
  if @standing(device) == standing { return @progress() }

  changed = @roster.with_standing(device, standing)
  plan = @plan_under(changed)

  @is_changing = true
  changed.save()
  @adopt_roster(changed, plan)
  @is_changing = false
  @progress()
}

// Takes in the device at the first number that the volume has never used, and returns that number.
// It wipes whatever the device held, but refuses one that holds a volume's blocks. No block moves,
// and no rule changes.
pub fn Volume.join(edit self, first: FirstStanding) -> Device fails DeviceFailure | Refusal
    uses Devices {
  claim before Devices.write(written, _, _) {
    written == 0 or written == (old @roster).next_number()
  }

  claim before erasing.prepare(wiped, _) { wiped == (old @roster).next_number() }
  claim if succeeds {
    result == (old @roster).next_number() and @roster.next_number() == result + 1
  }

  claim if succeeds {
    (old @roster).changes_only(result, first.standing, @roster)
      and (old @tree).keeps_everything(@tree)
  }

  @check_latest()
  (device, measured) = @roster.check_newcomer()
  held = @lease else panic("it has just been checked")
  joined_in = u32.wrap(held.mount_number())  // It only has to differ between attempts.
  label = Label.new(@roster.origin, device, measured, joined_in)
  changed = @roster.with_newcomer(label, first.standing)
  plan = @plan_under(changed)

  @is_changing = true
  erasing.prepare(device, label)
  changed.save()
  @store.add_device(label, measured)
  @adopt_roster(changed, plan)
  @is_changing = false
  device
}

// Removes a retiring device that holds no block. When this returns, all its bytes are zeros, and it
// may be unplugged. If it has been unplugged or swapped too soon, this fails with `BadDevices`, and
// changes nothing.
pub fn Volume.remove_device(edit self, device: Device) fails DeviceFailure | Refusal | BadDevices
    uses Devices {
  claim before Devices.write(written, _, _) { written == 0 }
  claim if succeeds { device != 0 and (old @roster).standing(device) == :retiring }
  claim if succeeds {
    (old @roster).changes_only(device, none, @roster) and identical(@tree, old @tree)
  }

  // Nobody loses a block, either to the wipe or when the device is unplugged.
  claim before erasing.wipe_all_but_label(wiped) { (old self).has_nothing_on(wiped) }
  claim if succeeds { @has_nothing_on(device) }

  @check_latest()
  if device == 0 { fail Refusal.is_device_zero }
  if @standing(device) != :retiring { fail Refusal.not_retiring }

  // Every block on a retiring device is misplaced.
  if @backlog.has_any_on(device) { fail Refusal.holds_blocks }
  proof retired_device_is_empty(self, device)
  @store.disks.check_leaving(device)

  // A mount needs the label until the roster is saved, and never comes back for anything after it.
  @is_changing = true
  erasing.wipe_all_but_label(device)
  changed = @roster.without(device)
  proof removal_keeps_access(@roster, device)
  changed.save()
  labels.wipe(device)
  @devices = changed.devices
  @roster = changed
  @store.remove_device(device)
  @is_changing = false
}

fn Volume.standing(self, device: Device) -> Standing {
  @roster.standing(device) else fail Refusal.unknown_device
}

// The standings act as one more folder around the root, and this is its access.
fn access_under(roster: Roster) -> Access {
  nameable = roster.devices.difference(roster.retiring)
  Access { permitted: nameable.difference(roster.reserved), nameable }
}

fn Volume.plan_under(self, roster: Roster) -> List<(u64, Access)> {
  proved require not @is_changing
  claim if succeeds { @is_plan_under(roster, result) }

  @tree.plan(root, narrow(access_under(roster), @tree.nodes[root].entry.body))
}

spec fn Volume.is_plan_under(self, roster: Roster, plan: [(u64, Access)]) -> Bool {
  @tree.nodes.get(root) is some(top)
    and @tree.is_plan(plan, root, narrow(access_under(roster), top.entry.body))
}

fn Volume.adopt_roster(edit self, take roster: Roster, plan: [(u64, Access)]) {
  proved require @is_changing and @tree.is_sound(@outermost()) and @is_plan_under(roster, plan)
  proved require @is_accounted_for() and @has_no_spares()
  claim @tree.is_sound(@outermost()) and @is_accounted_for() and @has_no_spares()
  claim @roster == roster and (old @tree).keeps_everything(@tree)

  spec access = narrow(access_under(roster), @tree.nodes[root].entry.body)
  @devices = roster.devices
  @roster = roster
  @adopt(plan)
  proof tree.adoption_follows_rules(
    old @tree,
    (old self).outermost(),
    plan,
    root,
    access,
    old @tree,
    @tree,
    @outermost(),
  )
}
