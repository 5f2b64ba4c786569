// Decides which devices the misplaced blocks go to. A block never moves again once it's well
// placed, so one that took the wrong room could leave another on a forbidden device for good.

import ../devices { Device, DeviceSet }

// This many blocks are waiting to go to any of these devices.
pub data Need { permitted: DeviceSet, blocks: Size }

// This many of them should go to this one.
pub data Share { permitted: DeviceSet, device: Device, blocks: Size }

// Finds room for as many blocks as can have any. If there's too little, the needs with the fewest
// devices come first. For each device, `free` is the room that it has now, and `leaving` is what it
// will gain as misplaced blocks leave it.
pub fn pack(needs: [Need], free: [Size], leaving: [Size]) -> List<Share> {
  var unmet = needs.sorted_by(need => need.permitted.count())
  var packing = Packing { bays: List.filled(free.size, Bay {}) }

  // The room that's free is shared out first, so that some block can move now if any could.
  packing.add_room(free)
  for edit need in unmet { packing.meet(edit need) }
  packing.add_room(leaving)
  for edit need in unmet { packing.meet(edit need) }

  var shares = List<Share>()
  for device, bay in packing.bays {
    for permitted, blocks in bay.promised { shares.push(Share { permitted, device, blocks }) }
  }

  shares
}

// One device's room. What's promised is listed by the needs' devices, and is never zero.
type Bay { spare: Size = 0, promised: Map<DeviceSet, Size> = Map() }

// No exchange can make room on the `exhausted` devices, so they aren't searched again.
type Packing { bays: List<Bay>, exhausted: DeviceSet = DeviceSet {} }

// A need is promised room on a device. If it's making way for another need, it gives up as much on
// the device that it `leaves`.
type Step { permitted: DeviceSet, leaves: Device?, takes: Device }

fn Packing.add_room(edit self, room: [Size]) {
  for device, edit bay in @bays { bay.spare += room[device] }
  @exhausted = DeviceSet {}
}

fn Packing.meet(edit self, edit need: Need) {
  while need.blocks > 0 and @find_steps(need.permitted) is some(steps) {
    var blocks = min(need.blocks, @bays[steps[0].takes].spare)
    for step in steps {
      if step.leaves is some(left) { blocks = min(blocks, @bays[left].promised[step.permitted]) }
    }

    for step in steps {
      @bays[step.takes].promise(step.permitted, blocks)
      if step.leaves is some(left) { @bays[left].promise(step.permitted, -blocks) }
    }

    need.blocks -= blocks
  }
}

// Finds the shortest chain of needs that can each make way for the next, and end by making room on
// one of these devices. The first step takes spare room. This is a maximum flow's augmenting path.
fn Packing.find_steps(edit self, wanted: DeviceSet) -> List<Step>? {
  var reached = Map<Device, Step>(), queue = Deque<(DeviceSet, Device?)>()
  queue.push_back((wanted, none))
  while queue.pop_front() is some((permitted, leaves)) {
    devices =
      permitted.list().filter(device => not @exhausted.has(device) and not reached.has(device))
    if devices.max_by(device => @bays[device].spare) is some(roomiest)
        and @bays[roomiest].spare > 0 {
      var steps: List<Step> = [Step { permitted, leaves, takes: roomiest }]
      while steps[steps.size - 1].leaves is some(left) { steps.push(reached[left]) }
      return steps
    }

    for device in devices {
      reached[device] = Step { permitted, leaves, takes: device }
      for other, _ in @bays[device].promised { queue.push_back((other, device)) }
    }
  }

  for device, _ in reached { @exhausted.add(device) }
  none
}

// Promises a need more of this room, or less.
fn Bay.promise(edit self, permitted: DeviceSet, more: Int) {
  @spare -= more
  @promised.get_or_insert(permitted, 0) += more
  if @promised[permitted] == 0 { @promised.swap_remove(permitted) }
}
