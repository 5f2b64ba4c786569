// The steps of a mount, in their order. loading.stet and versions.stet build the tree, and
// leftovers.stet deals with the blocks that aren't in it.

part of homefs

// Loads the volume. If a change was interrupted, it's finished or undone, and its leftovers wiped.
// From now on, every older `Volume` refuses to use the devices. A position that isn't one of the
// volume's devices is left alone, whatever is there.
pub fn Volume.mount() -> Volume fails DeviceFailure | Damage | BadDevices uses Devices {
  claim if succeeds { result.lease is some(held) and Lease.acquire returned held }
  claim before Store.release(_, _) { Lease.acquire returned _ }
  claim if fails Damage(_) { Store.release never called }

  // Whoever owned a whole block is still in the tree, unless it was on its way in or out.
  claim if succeeds {
    Store.survey returned _ and Volume.find_unfinished returned _
  }

  claim before Volume.find_unfinished(_, in_transit, _) { transit.entries returned in_transit }
  claim if succeeds and not labels.is_first_format returned true {
    every Store.survey(_) returned survey {
      every Volume.find_unfinished(_, _, _) returned unfinished {
        every found in survey.whole {
          result.tree.nodes.has(found.tag.owner) or unfinished.has(found.tag.owner)
        }
      }
    }
  }

  roster = Roster.load()
  (disks, layouts) = roster.identify_disks()

  // If a device failed while the power stayed on, what's read here might not be durable yet.
  for device in roster.devices.list() { Devices.flush(device) }
  journal.recover(layouts)

  var volume = Volume {
    devices: roster.devices,
    roster,
    store: Store.new(disks, layouts),
    is_changing: true,
  }

  survey = volume.store.survey()
  var loader = Loader { unclaimed: survey.whole.group_by(found => found.tag.owner) }
  prove loader.agrees_with(volume)
  volume.load_tree(edit loader)
  prove every found in survey.whole { volume.store.tags.get(found.address) == found.tag }
  prove every found in survey.whole {
    volume.tree.nodes.has(found.tag.owner) or loader.unclaimed.has(found.tag.owner)
  }

  is_first_format = labels.is_first_format()
  unfinished = volume.find_unfinished(transit.entries(layouts), loader)
  volume.check_leftovers(loader.unclaimed.keys(), survey.unsealed, unfinished, is_first_format)
  prove is_first_format or every found in survey.whole {
    volume.tree.nodes.has(found.tag.owner) or unfinished.has(found.tag.owner)
  }

  // This comes late, so that a mount which finds damage leaves an older volume able to read. The
  // replay can't have misled one, since a volume that left a journal entry already needs a mount.
  lease = Lease.acquire()
  volume.lease = lease
  volume.tree.skip_serials_below(lease.first_serial())
  volume.wipe_leftovers(survey.unsealed, loader, unfinished)

  // These come last, so that the next mount can still account for the leftovers if this one fails.
  transit.finish_all(layouts)
  if is_first_format { labels.upgrade() }
  volume.is_changing = false
  volume
}
