import homefs { Volume, block_size }
import ../devices { Devices }
import ./helpers { only, rack_of, raw_bytes }

with Devices = rack_of([8, 8, 8])

fn sample_volume() -> Volume {
  var volume = Volume.format(1)
  volume.make_folder("/iwi", only([1]))
  volume.save("/iwi/songs", "waiata")
  volume.save("/iwi/stories", "pūrākau")
  volume.make_folder("/iwi/whānau")
  volume.make_folder("/iwi/hapū")
  volume
}

test "the audit points at the very bytes" {
  [report, _, _] = sample_volume().audit("//iwi/") else panic("there are three folders")
  expect report.path == "/iwi" and report.devices() == only([1])
  expect report.extents.map(extent => extent.holding) == [:contents, :directory, :contents]

  image = raw_bytes(1)
  for at, text in ["waiata", "stories", "pūrākau"] {
    extent = report.extents[at]
    expect extent.size == block_size and image[extent.offset..][..extent.size].contains(text)
  }

  expect sample_volume().audit("/iwi/songs") fails :not_a_folder
}

test "the audit shows what a relocation has left to do" {
  var volume = sample_volume()
  _ = volume.set_rule("/iwi", only([2]))
  _ = volume.relocate(1)
  expect volume.audit().map(report => "{report}") == [
    "/ may be on [0, 1, 2], 1 block on 0",
    "/iwi may be on [2], 2 blocks on 1 (misplaced), 1 block on 2",
    "/iwi/hapū may be on [2]",
    "/iwi/whānau may be on [2]",
  ]

  expect volume.audit().map(report => report.misplaced_blocks()) == [0, 2, 0, 0]
}

test "blocks on two devices aren't joined, even if their offsets touch" {
  var volume = Volume.format(1)
  volume.make_folder("/iwi", only([1]))
  volume.make_folder("/other", only([2]))
  volume.save("/iwi/empty", "")
  volume.save("/iwi/songs", "waiata")
  volume.save("/other/notes", "kōrero")
  volume.save("/other/stories", "pūrākau")
  _ = volume.set_rule("/iwi", only([1, 2]))
  _ = volume.move("/other/stories", "/iwi/stories")

  [_, songs, stories] = volume.audit("/iwi")[0].extents else panic("there are three blocks")
  expect songs.offset + songs.size == stories.offset and songs.holding == stories.holding
  expect songs.device == 1 and stories.device == 2
}

test "blocks that touch are listed as one extent" {
  var volume = sample_volume()
  volume.save("/iwi/more", "x")
  expect volume.audit("/iwi")[0].extents.map(extent => extent.size / block_size) == [1, 1, 2]
}

test "a folder's name can't add a line of its own to the printed audit" {
  var volume = Volume.format(1)
  _ = volume.set_rule("/", only([0]))
  volume.make_folder("/x\n")
  volume.make_folder("/x\n/iwi may be on [1], 3 blocks on 1\n")
  reports = volume.audit()
  expect reports.map(report => "{report}").join("\n").lines().size == reports.size
  expect reports[1].path == "/x\n"
}

test "a backslash is printed as an escape, unless it already begins one" {
  var volume = Volume.format(1)
  path = each(`/c\d`, `/c\x5cd`)
  volume.make_folder(path, only([1]))
  report = volume.audit(path)[0]
  expect report.path == path and "{report}" == `/c\x5cd may be on [1]`
}
