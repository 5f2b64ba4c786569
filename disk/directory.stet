// Reads entries back, for a mount. It has just identified the disks, so this doesn't check them.

import ../devices { Devices }
import ../errors { Damage }
import ./entry { Entry, slot_size, slots_per_block }
import ./journal { Slot }
import ./layout { block_size }
import ./records

// One block of a directory. Its slots are decoded as they're asked for.
pub type DirectoryBlock { first: Slot, bytes: [u8; block_size] }

pub fn DirectoryBlock.read(first: Slot) -> DirectoryBlock {
  var block = DirectoryBlock { first, bytes: [0; block_size] }
  Devices.read(first.device, first.offset, edit block.bytes)
  block
}

// Returns none if the slot is blank.
pub fn DirectoryBlock.entry(self, at: Size) -> Entry? {
  require at < slots_per_block

  bytes = @bytes.chunk(at, slot_size)
  if records.is_blank(bytes) { return none }
  decode(Slot { ..@first, offset: @first.offset + at * slot_size }, bytes)
}

pub fn DirectoryBlock.entries(self) -> List<Entry> {
  var entries = List<Entry>()
  for at in 0..slots_per_block {
    if @entry(at) is some(listed) { entries.push(listed) }
  }

  entries
}

// Reads a slot that's never blank, such as the root's.
pub fn read_entry(slot: Slot) -> Entry {
  var bytes = [u8(0); slot_size]
  Devices.read(slot.device, slot.offset, edit bytes)
  decode(slot, bytes)
}

fn decode(slot: Slot, bytes: [u8]) -> Entry {
  Entry.decode(bytes) else fail Damage.bad_bytes(slot.device, slot.offset)
}
