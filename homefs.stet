// A file system on several devices, in which each folder says which of them may hold it.

pub module

part volume/audit, volume/files, volume/folders, volume/relocation, volume/slots, volume/standings
part volume/format, volume/mount, volume/loading, volume/versions, volume/leftovers
part volume/accounts, volume/proofs/accounts

import grants
import ./devices { Device, DeviceFailure, DeviceSet, Devices, Standing }
import ./disk/allocator { Address, runs_of }
import ./disk/directory { DirectoryBlock }
import ./disk/disks { Disks }
import ./disk/entry { Body, Entry, FileState, slot_size, slots_per_block }
import ./disk/erasing
import ./disk/fingerprint { Fingerprint }
import ./disk/journal { Slot }
import ./disk/labels { Label, Origin }
import ./disk/layout
import ./disk/lease { Lease }
import ./disk/roster { Roster }
import ./disk/store { Found, Gap, Store, Tag, Unsealed }
import ./disk/transit
import ./errors
import ./volume/backlog { Backlog, Stray }
import ./volume/tree { Access, Node, Place, Tree, narrow, root }

// These are the only ways to write to a device. The first four are given the permitted devices, and
// claim to keep to them. The rest are for a mount, or for the volume's own records.
claim never uses Devices.write except [
  Store.put,
  Store.duplicate,
  journal.fill,
  transit.begin_creation,
  journal.recover,
  erasing.erase,
  erasing.write_labels,
  erasing.prepare,
  labels.upgrade,
  labels.require_roster,
  Lease.acquire,
]

// These are the only functions that choose which devices to give them.
claim never uses Store.put except [Volume.create, Volume.replace_blocks, Volume.write_entry]
claim never uses Store.duplicate except [Volume.move_blocks]

claim never uses journal.fill except [
  Volume.write_entry,
  Volume.set_rule,
  Volume.format,
  transit.begin_removal,
  Roster.save,
]

claim never uses transit.begin_creation except [Volume.create]
claim never uses transit.begin_removal except [Volume.take_out]

// These write to device 0 whatever the rules say, so no change to a folder may use them.
claim never uses Lease.acquire except [Volume.format, Volume.mount]
claim never uses labels.upgrade except [Volume.mount]
claim never uses labels.require_roster except [Roster.save]
claim never uses Roster.save except [Volume.set_standing, Volume.join, Volume.remove_device]

// These wipe a whole device.
claim never uses erasing.wipe_all_but_label except [Volume.remove_device]
claim never uses erasing.prepare except [Volume.join]
claim never uses erasing.erase except [Volume.format]

pub type BlockCount = layout.BlockCount

pub type Refusal = errors.Refusal
pub type Damage = errors.Damage
pub type BadDevices = errors.BadDevices

pub const block_size = layout.block_size

// The size of a device that has room for this many blocks.
pub fn device_size(blocks: BlockCount) -> Size { layout.device_size(blocks) }

// A mounted file system. Each change is atomic, and is durable by the time that it returns, so
// there's nothing to close. It can't be copied, since two copies would hand out the same blocks.
// For the same reason, it stops using the devices once they've been mounted or formatted again.
pub unique type Volume {
  store: Store,
  tree: Tree = Tree {},
  backlog: Backlog = Backlog.new(),
  roster: Roster,
  pub readonly devices: DeviceSet,  // These are the roster's, whatever their standing.
  lease: Lease? = none,             // The mount acquires this once it has found the devices sound.

  // This is set for the length of a mount or a change. If a device fails in the middle of a change
  // it stays set, since memory may no longer agree with the devices.
  is_changing: Bool = false,
}
  claim @devices == @roster.devices

  // The files and folders make one tree, and the devices on record for each match the standings and
  // the rules above.
  claim @is_changing or @tree.is_sound(@outermost())

  // Each stored block is part of exactly one file or directory, and is in the backlog just if it's
  // misplaced.
  claim @is_changing or (@is_accounted_for() and @has_no_spares())

  // A change that's refused has changed nothing.
  claim every pub method {
    if fails Refusal(_) { @is_untouched_since(old self) }
  }

  // Nor has one that fails in any other way, unless it leaves the volume needing a mount.
  claim every pub method {
    if fails { @is_changing or @is_untouched_since(old self) }
  }

  // One that succeeds never leaves it so.
  claim every pub method {
    if succeeds { not @is_changing }
  }

  // A volume that needs a mount refuses every change.
  claim every pub method {
    if old @is_changing { fails Refusal.needs_mount }
  }

  // So does one that the devices don't show to be the latest, and it leaves them alone.
  claim every pub method {
    (old self).is_known_latest() or (fails and @is_untouched_since(old self))
  }

  // A number that has been removed never comes back, so no rule comes to mean another device.
  claim every pub method {
    every device: Device {
      if (old @roster).has_removed(device) { @roster.has_removed(device) }
    }
  }

// How many blocks are free on these devices.
pub fn Volume.free_blocks(self, devices: DeviceSet) -> Size fails Refusal {
  @check_mounted()
  @store.room(devices)
}

fn Volume.outermost(self) -> Access { access_under(@roster) }

fn Volume.check_mounted(self) {
  if @is_changing { fail Refusal.needs_mount }
}

// Every call that uses the devices starts with this, since an older volume may be wrong even about
// what a path leads to.
fn Volume.check_latest(self) {
  @check_mounted()
  held = @lease else panic("the mount has finished")
  if not held.is_current() { fail Refusal.needs_mount }
}

// Whether the call so far has found this volume's lease on the devices.
spec fn Volume.is_known_latest(self) -> Bool {
  @lease is some(held) and Lease.is_current(held) returned true
}

fn Volume.find(self, path: Str) -> u64 {
  @check_mounted()
  @tree.find(path)
}

fn Volume.find_parent(self, path: Str) -> (u64, Str) {
  from path

  @check_mounted()
  @tree.find_parent(path)
}

// Whether the volume has it on record that a file or a folder may use a device.
spec fn Volume.permits(self, id: u64, device: Device) -> Bool {
  @tree.nodes.get(id) is some(node) and node.permitted.has(device)
}

// So each claim about the devices on record is also one about the rules and the standings
// themselves.
pub proof fn record_matches_rules(volume: Volume, id: u64, device: Device) {
  require not volume.is_changing
  claim volume.permits(id, device) == match volume.roster.standing(device) {
    some(:shared) => volume.tree.rules_allow(id, device)
    some(:reserved) => volume.tree.rules_allow(id, device) and volume.tree.is_ruled(id)
    some(:retiring) | none => false
  }

  if volume.tree.nodes.has(id) {
    tree.record_matches_rules(volume.tree, volume.outermost(), id, device)
  }
}

// Whether a device is permitted to the folder that holds what a path leads to.
spec fn Volume.permits_holder(self, path: Str, device: Device) -> Bool {
  @tree.find(path) returns id
    and @tree.nodes.get(id) is some(node)
    and node.place is some(place)
    and @permits(place.folder, device)
}

// Whether a device is permitted to the folder that a path's last name would go in.
spec fn Volume.permits_parent(self, path: Str, device: Device) -> Bool {
  @tree.find_parent(path) returns found and @permits(found.0, device)
}

// Whether the call so far has left both memory and the devices as they were.
spec fn Volume.is_untouched_since(self, before: Volume) -> Bool {
  identical(self, before) and Devices.write never called and Devices.wipe never called
}
