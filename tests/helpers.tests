import homefs { Damage, Volume, block_size, device_size }
import ../devices { Device, DeviceSet, Devices, Standing, max_devices }
import ../disk/disks
import ../disk/entry { Entry, name_at, slot_size }
import ../disk/journal { Slot }
import ../disk/layout { counts_end, counts_offset, label_size }
import ../disk/records { is_blank }
import ../disk/store { Store }
import ../simulator { Rack }

// Devices with room for these numbers of blocks.
pub fn rack_of(blocks: [Int]) -> Rack { Rack.new(blocks.map(count => device_size(count))) }

// The bytes of a device that has room for this many blocks, and is filled with the byte 7.
pub fn used_disk(blocks: Int) -> List<u8> { List.filled(device_size(blocks), u8(7)) }

pub fn blank_disk(blocks: Int) -> List<u8> { List.filled(device_size(blocks), u8(0)) }

pub fn only(devices: [Device]) -> DeviceSet { DeviceSet.of(devices) }

// Contents that fill this many blocks.
pub fn filling(blocks: Size) -> List<u8> { List.filled(blocks * block_size, u8('x')) }

// The same, with a word of up to 8 bytes all through them.
pub fn blocks_of(word: Str, count: Size) -> Text { word.pad_end(8).repeat(count * block_size / 8) }

// Formats the devices, and saves /iwi/songs in a folder whose rule names just this device.
pub fn volume_with_songs(device: Device, contents: [u8] = "waiata") -> Volume {
  var volume = Volume.format(1)
  volume.make_folder("/iwi", only([device]))
  volume.save("/iwi/songs", contents)
  volume
}

// Each device's number and standing, and its blocks used and free.
pub fn listing(volume: Volume) -> List<(Int, Standing, Int, Int)> {
  volume.list_devices()
    .map(report => (Int(report.device), report.standing, Int(report.used), Int(report.free)))
}

// Hides all but the first positions.
type FirstPositions { count: Size }

FirstPositions is Devices {
  forward read, write, wipe, flush

  fn sizes(self) -> List<Size> { copy Devices.sizes()[..@count] }
}

// Makes a volume on the first few devices, and leaves the rest ready to join.
pub fn format_first(count: Size, id: u64 = 1) -> Volume {
  with Devices = FirstPositions { count } { Volume.format(id) }
}

// Every byte of a device, read without the volume's help.
pub fn raw_bytes(device: Device) -> List<u8> {
  var bytes = List.filled(Devices.sizes()[device], u8(0))
  if not bytes.is_empty() { Devices.read(device, 0, edit bytes) }
  bytes
}

// Every byte in every position that a volume could use.
pub fn images() -> List<List<u8>> {
  List.filled_by(min(Devices.sizes().size, max_devices), device => raw_bytes(device))
}

pub fn is_blank_past_label(image: [u8]) -> Bool { is_blank(image[label_size..]) }

// Mounts the volume, or returns none if that finds damage, and then it has to change nothing. If it
// `may_replay` a journal first, it only has to leave every seal and tag.
pub fn try_mount(may_replay: Bool = false) -> Volume? {
  before = images()
  Volume.mount() catch Damage(_) {
    if not may_replay { expect images() == before }
    for device, place in layout.measure() {
      (start, end) = (place.seal_offset(0), place.block_offset(0))
      expect raw_bytes(device)[start..end] == before[device][start..end]
    }

    return none
  }
}

// How many bytes a mount writes to device 0, to count itself.
pub const mount_bytes = counts_end - counts_offset

// Every byte of device 0, with zeros in place of the count of mounts.
pub fn uncounted_bytes() -> List<u8> {
  var bytes = raw_bytes(0)
  bytes[counts_offset..counts_end].fill(0)
  bytes
}

// The devices that have this text anywhere among their raw bytes.
pub fn holders(text: Str) -> List<Device> {
  var found = List<Device>()
  for device in 0..Devices.sizes().size {
    if raw_bytes(device).contains(text) { found.push(device) }
  }

  found
}

// The one device that has this text, and the offset where it first appears.
pub fn locate(text: Str) -> (Device, Size) {
  [device] = holders(text) else panic("one device has {text}")
  (device, raw_bytes(device).find_bytes(text) else panic("it has just been found"))
}

// Where the entry with this name lies. The name has to appear nowhere else.
pub fn slot_of(name: Str) -> Slot {
  (device, offset) = locate(name)
  Slot { device, offset: offset - name_at }
}

pub fn entry_of(name: Str) -> Entry {
  slot = slot_of(name)
  Entry.decode(raw_bytes(slot.device)[slot.offset..][..slot_size]) else panic("it's whole")
}

// How many whole blocks a device holds, going by its tags alone. This repairs nothing.
pub fn whole_blocks_on(device: Device) -> Size {
  var unmounted = Store.new(disks.as_found(), layout.measure())
  unmounted.survey().whole.count(found => found.address.device == device)
}
