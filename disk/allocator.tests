const layouts = [Layout { block_count: 3 }, Layout { block_count: 70 }, Layout { block_count: 5 }]

test "blocks come from the roomiest permitted device, and then from the next" {
  var allocator = Allocator.new(layouts)
  expect runs_of(allocator.allocate(DeviceSet.of([0, 2]), 7)) == [
    Run { position: 0, device: 2, first: 0, count: 5 },
    Run { position: 5, device: 0, first: 0, count: 2 },
  ]

  expect allocator.room(DeviceSet.of([0, 2])) == 1
}

type Step = allocate(u8, u8) | free(u8)

test "every permitted block can be had, and none is handed out twice" (steps: List<Step>) {
  var allocator = Allocator.new(layouts), used = List<Address>()
  for step in steps {
    match step {
      :allocate(bits, wanted) => {
        permitted = DeviceSet { bits: bits % 8 }
        room = permitted.list().sum(device => Int(layouts[device].block_count))
          - used.count(address => permitted.has(address.device))
        expect allocator.room(permitted) == room

        addresses = allocator.allocate(permitted, min(Int(wanted), room))
        expect addresses.size == min(Int(wanted), room)
        for address in addresses {
          expect permitted.has(address.device) and not used.has(address)
          expect address.block < layouts[address.device].block_count
          used.push(address)
        }
      }
      :free(pick) => if not used.is_empty() {
        allocator.mark_free(used.swap_remove(Int(pick) % used.size))
      }
    }
  }
}

test "runs cover their addresses in order" (pairs: List<(Bool, u8)>) {
  addresses =
    pairs.map(((is_second, block)) => Address { device: Int(is_second), block: block % 4 })
  var covered = List<Address>()
  for run in runs_of(addresses) {
    expect run.position == covered.size
    for at in 0..run.count {
      covered.push(Address { device: run.device, block: run.first + u32(at) })
    }
  }

  expect covered == addresses
}
