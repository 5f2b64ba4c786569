// Makes up the steps of a history. Every name and every piece of contents has a unique mark, so
// that the raw bytes of the devices, and of each write, show whose they are.

import random { Rng }
import ../../devices { Device, Devices, Standing }
import ../helpers { blank_disk, format_first, rack_of, raw_bytes, used_disk }
import ./model { Item, Model, Rule, Step, device_count, first_count }

pub const capacities = [5, 6, 8, 9, 4, 7]
const mark_size = 10
const piece_size = 1024

pub data Author { rng: Rng, marks: Int = 0 }

pub fn Author.next_step(edit self, model: Model) -> Step {
  path = @pick(model, _ => true)
  file = @pick(model, item => item is :file(bytes) and not bytes.is_empty())
  folder = @pick(model, item => item is :folder(_))
  fresh = if @rng.chance(0.05) { copy path } else { "{folder}/{@mark()}" }

  // Empty files in the root come first, so that its directory soon needs a second block.
  if model.items.size < 12 { return :save("/{@mark()}", []) }
  if @rng.chance(0.2) { return @device_step(model) }
  match @rng.below(15) {
    0 | 1 => :make_folder(fresh, @rule(model))
    2 | 3 => :save(fresh, @pieces())
    4 => :save(file, @pieces())
    5 => :write_at(file, @rng.below(10) * piece_size, @pieces())
    6 => :resize(file, @rng.below(10) * piece_size)
    7 => :remove(if @rng.chance(0.5) { path } else { file })
    8 => :move(if @rng.chance(0.5) { path } else { file }, fresh)
    9 => :move(@pick(model, item => item is :folder(_)), fresh)
    10 | 11 => :set_rule(folder, @rule(model))
    12 => :remove_all(if @rng.chance(0.8) { folder } else { path })
    else => :relocate(if @rng.chance(0.5) { @rng.below(4) } else { 100 })
  }
}

fn Author.device_step(edit self, model: Model) -> Step {
  device = @rng.below(model.standings.size + 1)
  retiring = model.standings.find(:retiring)
  match @rng.below(8) {
    0 => :join(if @rng.chance(0.5) { :shared } else { :reserved })
    1 => :remove_device(device)
    2 | 3 => :remove_device(retiring else device)
    else => :set_standing(device, Standing.all[@rng.below(3)])
  }
}

fn Author.pick(edit self, model: Model, is_wanted: fn(Item) -> Bool) -> Text {
  paths = model.items.filter_map((path, item) => if is_wanted(item) { copy path } else { none })
  @rng.choice(paths) else "/missing"
}

fn Author.mark(edit self) -> Text {
  @marks += 1
  "<mark{@marks.zero_pad(4)}>"
}

// Each mark in these bytes, with its offset.
pub fn marks_in(bytes: [u8]) -> List<(Size, Text)> {
  bytes.find_all_bytes("<mark").map(at => (Size(at), bytes[at..at + mark_size].utf8_lossy()))
}

fn Author.pieces(edit self) -> List<u8> {
  var bytes = List<u8>()
  for _ in 0..@rng.below(11) { bytes.extend(@mark().pad_end(piece_size)) }
  bytes
}

// A disk that isn't this device: another of the rack's, a blank one of any size, a used one, or the
// device of another volume.
pub fn Author.stranger(edit self, device: Device) -> List<u8> {
  match @rng.below(5) {
    0 => raw_bytes((device + @rng.between(1, device_count - 1)) % device_count)
    1 => blank_disk(capacities[device])
    2 => List.filled([1, 31, 5000][@rng.below(3)], u8(0))
    3 => used_disk(capacities[device])
    else => {
      // With the same id, only the size tells it apart.
      (id, more_blocks) = if @rng.chance(0.5) { (u64(2), 0) } else { (u64(1), 1) }
      with Devices = rack_of(capacities.map(blocks => blocks + more_blocks)) {
        _ = format_first(first_count, id)
        raw_bytes(device)
      }
    }
  }
}

// A few of these name a number that hasn't been used.
fn Author.rule(edit self, model: Model) -> Rule? {
  if @rng.chance(0.2) { return none }
  numbers = List.filled_by(model.standings.size + Int(@rng.chance(0.1)), device => Int(device))
  count = @rng.between(1, numbers.size - 1)
  Rule { devices: @rng.sample(numbers, count).sorted() }
}
