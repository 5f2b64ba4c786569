// Each device has one slot outside any directory, for a file or a folder that's on its way into the
// tree or out of it. A creation starts there, and its entry then moves to the directory. A removal
// moves the entry there, and then wipes the blocks. The journal makes each move atomic, so whoever
// owns a block always has an entry somewhere, and a block without one is a sign of damage.
//
// The entry here has only an id and a kind, so a removal never copies a name or a rule. It's a
// folder's only if that folder is leaving with things still in it, and then it stands for them too.

import ../devices { Device, DeviceSet, Devices }
import ./disks { Disks }
import ./entry { Body, Entry, FileState, slot_size }
import ./journal { Slot }
import ./layout { Layout, devices_in, transit_offset }
import ./records

// Makes an entry for a new owner, before it has any block. So it does no harm if this is torn.
pub fn begin_creation(disks: Disks, permitted: DeviceSet, owner: u64) -> Slot {
  require not permitted.is_empty()
  claim before Devices.write(device, _, _) { permitted.has(device) }

  slot = slot_on(permitted.list()[0])
  disks.check(slot.device)
  Devices.write(slot.device, slot.offset, encode(owner))
  Devices.flush(slot.device)
  slot
}

// Takes an entry out of its directory, and keeps it on the same device if it may. That device may
// now be forbidden, since the old slot is only wiped.
pub fn begin_removal(
  disks: Disks,
  permitted: DeviceSet,
  owner: u64,
  vacated: Slot,
  has_children: Bool = false,
) -> Slot {
  require not permitted.is_empty()
  claim before Devices.write(device, _, _) { permitted.has(device) }

  slot = slot_on(if permitted.has(vacated.device) { vacated.device } else { permitted.list()[0] })
  journal.fill(disks, permitted, slot, encode(owner, has_children), vacated)
  slot
}

// Wipes an entry, once its blocks have all been wiped. Its disk was checked earlier in this call.
pub fn finish(slot: Slot) {
  Devices.wipe(slot.device, slot.offset, slot_size)
  Devices.flush(slot.device)
}

// The entries of the owners whose creation or removal was interrupted.
pub fn entries(layouts: [Layout]) -> List<Entry> {
  var found = List<Entry>()
  for device in devices_in(layouts) {
    if Entry.decode(read_slot(device)) is some(held) { found.push(held) }
  }

  found
}

// Wipes whatever an interrupted change left in these slots.
pub fn finish_all(layouts: [Layout]) {
  for device in devices_in(layouts) {
    if not records.is_blank(read_slot(device)) { finish(slot_on(device)) }
  }
}

fn slot_on(device: Device) -> Slot { Slot { device, offset: transit_offset } }

fn encode(owner: u64, has_children: Bool = false) -> [u8; slot_size] {
  body: Body = if has_children { :folder(none) } else { :file(FileState {}) }
  Entry { id: owner, name: "", body }.encode()
}

fn read_slot(device: Device) -> [u8; slot_size] {
  var bytes = [u8(0); slot_size]
  Devices.read(device, transit_offset, edit bytes)
  bytes
}
