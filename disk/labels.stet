// The label at the start of each device, which says which device of which volume it is.

import ../devices { Device, Devices }
import ../errors { BadDevices }
import ./formats
import ./layout { Layout, label_size }
import ./records

// A label begins with the magic, whose last byte is replaced by the version. The checksum covers
// the magic as it is here, so that a change of version is one byte, and can't be torn.
const magic = "homefs 1"
const version_at = 7
pub const volume_id_at = 8
const block_count_at = 16
const number_at = 20
const device_count_at = 21
const joined_in_at = 22
const generation_at = 26

// Which call of `format` made a volume. Every label of that volume has the same.
pub data Origin {
  volume_id: u64,
  device_count: u8,

  // Each format gives its volume a later generation than any of its disks had, so that it differs
  // from the volumes that they belonged to even under the same id.
  generation: u16,
}

// Whether the two are the same but for their generations, as two formats of one rack may be.
pub fn Origin.resembles(self, other: Origin) -> Bool {
  @volume_id == other.volume_id and @device_count == other.device_count
}

pub data Label {
  origin: Origin,
  number: u8,
  block_count: u32,

  // The mount in which the device joined, or 0 if it was formatted. An interrupted join may leave a
  // label on a device, and this tells it from that of another which then joins with its number.
  joined_in: u32 = 0,

  version: u8 = formats.second,
}

pub fn Label.new(origin: Origin, device: Device, layout: Layout, joined_in: u32 = 0) -> Label {
  Label { origin, number: u8(device), block_count: u32(layout.block_count), joined_in }
}

pub type RawLabel = [u8; label_size]

pub fn wipe(device: Device) {
  Devices.wipe(device, 0, label_size)
  Devices.flush(device)
}

pub fn write(device: Device, label: Label, offset: Size = 0) {
  Devices.write(device, offset, label.encode())
  Devices.flush(device)
}

// The bytes where a device's label would be, whatever they hold.
pub fn read_raw(device: Device, offset: Size = 0) -> RawLabel {
  var bytes = [u8(0); label_size]
  Devices.read(device, offset, edit bytes)
  bytes
}

// Returns a device's label, whatever its version, or none if it has no label.
pub fn read(device: Device, offset: Size = 0) -> Label? { Label.decode(read_raw(device, offset)) }

pub fn Label.encode(self) -> RawLabel {
  var bytes = [u8(0); label_size]
  bytes[..magic.size].copy_from(magic)
  bytes.store_le64(volume_id_at, @origin.volume_id)
  bytes.store_le32(block_count_at, @block_count)
  bytes[number_at] = @number
  bytes[device_count_at] = @origin.device_count
  bytes.store_le32(joined_in_at, @joined_in)
  bytes.store_le16(generation_at, @origin.generation)
  records.stamp(edit bytes)
  bytes[version_at] = @version
  bytes
}

pub fn Label.decode(raw: RawLabel) -> Label? {
  var bytes = raw
  version = replace(edit bytes[version_at], magic[version_at])
  if not bytes.starts_with(magic) or not records.is_intact(bytes) { return none }

  Label {
    origin: Origin {
      volume_id: bytes.load_le64(volume_id_at),
      device_count: bytes[device_count_at],
      generation: bytes.load_le16(generation_at),
    },
    number: bytes[number_at],
    block_count: bytes.load_le32(block_count_at),
    joined_in: bytes.load_le32(joined_in_at),
    version,
  }
}

// Whether these bytes begin as a label does, even if the rest is damaged.
pub fn looks_like_label(raw: RawLabel) -> Bool { raw.starts_with("homefs") }

// Returns the label and the layout of a device that a volume needs.
pub fn inspect(device: Device) -> (Label, Layout) {
  size = Devices.sizes().get(device) else fail BadDevices.wrong_count
  layout = Layout.fitting(size) else fail BadDevices.bad_size(device)
  label = read(device) else fail BadDevices.not_formatted(device)
  if not formats.is_known(label.version) { fail BadDevices.not_formatted(device) }

  (label, layout)
}

pub fn is_first_format() -> Bool { read(0)?.version == formats.first }

pub fn upgrade() { set_version(formats.second) }

pub fn Label.has_roster(self) -> Bool { @version == formats.third }

// Makes the saved roster count, and keeps out the releases that would ignore it.
pub fn require_roster() { set_version(formats.third) }

fn set_version(version: u8) {
  Devices.write(0, version_at, [version])
  Devices.flush(0)
}
