// Listing where each folder's bytes lie.

part of homefs

// A directory holds a folder's inner names.
pub type Holding = directory | contents

// A range of whole blocks, in bytes from the start of a device.
pub data Extent { device: Device, offset: Size, size: Size, holding: Holding }

// Where a folder's directory and its files lie, in order of device and offset. Each inner folder
// has a report of its own. Journals and temporary copies have been wiped by the time that a call
// returns, so they never appear.
pub data FolderReport { path: Text, permitted: DeviceSet, extents: List<Extent> }

// The devices that hold any of the folder.
pub fn FolderReport.devices(self) -> DeviceSet {
  DeviceSet.of(@extents.map(extent => extent.device))
}

pub fn FolderReport.blocks_on(self, device: Device) -> Size {
  @extents.sum(extent => if extent.device == device { extent.size / block_size } else { 0 })
}

// How many of the folder's blocks are still waiting to be relocated.
pub fn FolderReport.misplaced_blocks(self) -> Size {
  @devices().list().sum(device => if @permitted.has(device) { 0 } else { @blocks_on(device) })
}

FolderReport is Shown {
  fn text(self) -> Text {
    // A name may hold a line break, or a terminal's escape, that would forge or hide another
    // report.
    var line = "{grants.escaped(@path, Int.max_value())} may be on {@permitted}"
    for device in @devices().list() {
      line.add(", {@blocks_on(device).with_noun("block", "blocks")} on {device}")
      if not @permitted.has(device) { line.add(" (misplaced)") }
    }

    line
  }
}

// Reports on a folder and each one below it, with outer folders first and then in order of name.
pub fn Volume.audit(self, path: Str = "/") -> List<FolderReport> fails Refusal {
  top = @find(path)
  top_path = "/" + path.split('/').filter(name => not name.is_empty()).join("/")
  var reports = List<FolderReport>(), unvisited: List<(u64, Text)> = [(top, top_path)]
  while unvisited.pop() is some((id, folder_path)) {
    folder = @tree.folder(id)
    var extents = List<Extent>(), inner = List<(u64, Text)>()
    @add_extents(edit extents, folder.blocks, :directory)
    for name, child in folder.children {
      node = @tree.nodes[child]
      match node.entry.body {
        :file(_) => @add_extents(edit extents, node.blocks, :contents)
        :folder(_) => inner.push((child, "{folder_path.trim_suffix("/")}/{name}"))
      }
    }

    inner.sort_with((a, b) => a.1 > b.1)
    unvisited.append(inner)
    reports.push(FolderReport {
      path: folder_path,
      permitted: folder.permitted,
      extents: merged(extents),
    })
  }

  reports
}

fn Volume.add_extents(self, edit extents: List<Extent>, blocks: [Address], holding: Holding) {
  for run in runs_of(blocks) {
    offset = @store.offset_of(blocks[run.position])
    extents.push(Extent { device: run.device, offset, size: run.count * block_size, holding })
  }
}

// Sorts extents, and joins those that touch.
fn merged(take extents: List<Extent>) -> List<Extent> {
  extents.sort_by(extent => (extent.device, extent.offset))
  var joined = List<Extent>()
  for next in extents {
    if edit joined.last() is some(last) and last.is_continued_by(next) {
      last.size += next.size
    } else {
      joined.push(next)
    }
  }

  joined
}

fn Extent.is_continued_by(self, next: Extent) -> Bool {
  next.device == @device and next.holding == @holding and next.offset == @offset + @size
}
