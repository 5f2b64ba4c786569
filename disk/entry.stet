// A directory is a row of blocks, each with 14 slots. A slot is blank, or holds one entry.

import ../devices { DeviceSet }
import ./fingerprint { Fingerprint }
import ./layout { block_size }
import ./records

pub const slot_size = 288
pub const slots_per_block = block_size / slot_size

// An entry gives its name's size in one byte.
pub const max_name_size = 255

const file_code: u8 = 1
const folder_code: u8 = 2
const id_at = 2
const body_at = 10
pub const name_at = 26
const fingerprint_at = name_at + max_name_size

// Each change to a file raises its version. Blocks of a later version than the entry's are drafts.
// A file has no fingerprint if its entry was written without one (see formats.stet), or a change
// met a damaged tag, until it's next saved whole.
pub data FileState { size: Size = 0, version: u64 = 0, fingerprint: Fingerprint? = none }

// A folder holds its own rule, if it has one.
pub type Body = file(FileState) | folder(DeviceSet?)

// `id` is the owner in the tags of this file's or this folder's blocks.
pub data Entry { id: u64, name: Text, body: Body }

pub fn is_valid_name(name: Str) -> Bool {
  1 <= name.size <= max_name_size and name != "." and name != ".." and not name.has('/')
}

pub fn Entry.encode(self) -> [u8; slot_size] {
  var slot = [u8(0); slot_size]
  slot[1] = u8(@name.size)
  slot.store_le64(id_at, @id)
  match @body {
    :file(file) => {
      slot[0] = file_code
      slot.store_le64(body_at, u64(file.size))
      slot.store_le64(body_at + 8, file.version)
      if file.fingerprint is some(known) { slot[fingerprint_at..][..3].copy_from(known.encode()) }
    }
    :folder(rule) => {
      slot[0] = folder_code

      // A rule is never empty, so zero is free to mean that there's none.
      if rule is some(devices) { slot.store_le64(body_at, devices.bits) }
    }
  }

  slot[name_at..name_at + @name.size].copy_from(@name)
  records.stamp(edit slot)
  slot
}

// Returns none if the slot is blank or damaged.
pub fn Entry.decode(slot: [u8]) -> Entry? {
  require slot.size == slot_size

  if not records.is_intact(slot) { return none }
  word = slot.load_le64(body_at)
  body: Body = match slot[0] {
    entry.file_code => :file(FileState {
      size: try Size.of(word),
      version: slot.load_le64(body_at + 8),
      fingerprint: Fingerprint.decode(slot[fingerprint_at..][..3]),
    })
    entry.folder_code => :folder(if word == 0 { none } else { DeviceSet { bits: word } })
    else => return none
  }

  name = try slot[name_at..name_at + Int(slot[1])].utf8()
  Entry { id: slot.load_le64(id_at), name, body }
}
