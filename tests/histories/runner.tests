// Takes a step in a real volume, and reads the volume back as a model.

import homefs { FolderReport, Refusal, Removed, Volume, block_size }
import ../../devices { Device, DeviceSet, Standing }
import ../../disk/roster { Roster }
import ./model { Item, Model, Rule, Step }

pub fn try_step(edit volume: Volume, step: Step) -> Refusal? {
  {
    match step {
      :make_folder(path, rule) => volume.make_folder("/{path}", set_of(rule))
      :save(path, bytes) => volume.save("/{path}", bytes)
      :write_at(path, offset, bytes) => volume.write_at("/{path}", offset, bytes)
      :resize(path, size) => volume.resize("/{path}", size)
      :remove(path) => volume.remove("/{path}")
      :remove_all(path) => remove_and_count(edit volume, "/{path}")
      :move(source, target) => { _ = volume.move("/{source}", "/{target}") }
      :set_rule(path, rule) => { _ = volume.set_rule("/{path}", set_of(rule)) }
      :relocate(limit) => { _ = volume.relocate(limit) }
      :join(standing) => {
        _ = volume.join(if standing == :shared { :shared } else { :reserved })
      }
      :set_standing(device, standing) => { _ = volume.set_standing(device, standing) }
      :remove_device(device) => volume.remove_device(device)
    }
  } catch Refusal(refusal) {
    return refusal
  }

  none
}

// The counts are what the volume has lost, and every block that's left is where it was.
fn remove_and_count(edit volume: Volume, path: Str) {
  before = totals(volume)
  blocks = volume.audit().flat_map(block_positions)
  removed = volume.remove_all(path)
  after = totals(volume)
  expect removed.files == before.files - after.files
  expect removed.folders == before.folders - after.folders
  expect removed.blocks == before.blocks - after.blocks
  expect volume.audit().flat_map(block_positions).all(block => blocks.has(block))
}

// Each of a report's blocks, as its device and offset.
pub fn block_positions(report: FolderReport) -> List<(Device, Int)> {
  report.extents.flat_map(extent => {
    List.filled_by(extent.size / block_size, at => (extent.device, extent.offset + at * block_size))
  })
}

fn totals(volume: Volume) -> Removed {
  reports = volume.audit()
  Removed {
    files: reports.sum(report => volume.list(report.path).count(info => info.kind is :file(_))),
    folders: reports.size,
    blocks: volume.list_devices().sum(report => report.used),
  }
}

fn set_of(rule: Rule?) -> DeviceSet? {
  var set = DeviceSet {}
  for device in (try rule).devices { set.add(device) }
  set
}

pub fn contents_of(volume: Volume) -> Model {
  var items = Map<Text, Item>(), unvisited: List<Text> = [""]
  while unvisited.pop() is some(path) {
    items[path] = match volume.info("/{path}").kind {
      :file(_) => :file(volume.read(path))
      :folder(rule) => {
        for info in volume.list("/{path}") { unvisited.push("{path}/{info.name}") }
        :folder(rule.map(set => Rule { devices: set.list().map(device => Int(device)) }))
      }
    }
  }

  var standings = List<Standing?>.filled(Roster.load().next_number(), none)
  for report in volume.list_devices() { standings[report.device] = report.standing }
  Model { items, standings }
}
