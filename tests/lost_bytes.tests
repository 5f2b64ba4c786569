// Damage that leaves zeros, as a lost sector does. A crash leaves zeros too, and a mount wipes what
// a crash leaves, so it mustn't take the one for the other.

import homefs { Damage, Volume }
import random { Rng }
import ../devices { Devices }
import ../disk/entry { slot_size }
import ../disk/layout { tag_size }
import ./helpers { images, only, rack_of, slot_of, try_mount }
import ./interruptions { draw_point, finishes }

const capacity = 40

with Devices = rack_of([capacity, capacity])

// Makes a tree. Returns the texts in each directory and each file, by its path. No text repeats.
fn grow_tree(edit rng: Rng) -> Map<Text, List<Text>> {
  var volume = Volume.format(1), folders: List<Text> = [""], texts = Map<Text, List<Text>>()
  if rng.chance(0.5) { _ = volume.set_rule("/", only([0])) }
  for n in 0..rng.between(1, 35) {
    folder = copy folders[if rng.chance(0.6) { 0 } else { rng.below(folders.size) }]
    path = "{folder}/<name {n}>"
    texts.get_or_insert("{folder}/", []).push("<name {n}>")
    if rng.chance(0.2) {
      volume.make_folder(path)
      folders.push(path)
    } else if rng.chance(0.5) {
      volume.save(path, "")
    } else {
      volume.save(path, "<contents {n}>")
      texts[path] = ["<contents {n}>"]
    }
  }

  texts
}

test "whichever seals are lost, a mount finds everything or is refused" (seed: u32) {
  var rng = random.new(seed)
  _ = grow_tree(edit rng)
  before = Volume.mount().audit()
  chance_of_loss = [0.05, 0.3, 1.0][rng.below(3)]
  for device, place in layout.measure() {
    for block in 0..capacity {
      if rng.chance(chance_of_loss) { Devices.wipe(device, place.seal_offset(u32(block)), 1) }
    }
  }

  if try_mount() is some(volume) { expect volume.audit() == before }
}

test "whichever range is lost, a mount wipes nothing that was saved" (seed: u32) {
  var rng = random.new(seed)
  texts = grow_tree(edit rng)
  originals = images()
  place = layout.measure()[0]

  // A range starts and ends among the seals, the first tags, all the tags or the first blocks.
  spans = [1, capacity, 8 * capacity, (1 + tag_size) * capacity, 20_000]
  for start_span in spans {
    for size_span in spans[1..] {
      for device, image in originals { Devices.write(device, 0, image) }
      Devices.wipe(0, place.seal_offset(0) + rng.below(start_span), rng.below(size_span))
      damaged = images()
      if try_mount() is none { continue }

      mounted = images()
      for _, held in texts {
        expect not held.any(text => was_wiped(text, damaged, mounted))
      }
    }
  }
}

test "a mount is refused just if a lost entry had blocks, whatever else was going on" (seed: u32) {
  var rng = random.new(seed)
  texts = grow_tree(edit rng)
  var volume = Volume.mount()
  volume.save("/<other name>", "<other contents>")

  // This may be interrupted, and then it leaves blocks that the mount does have to wipe.
  Devices.fail_after(draw_point(edit rng, usual: 34))
  _ = finishes(() => {
    if rng.chance(0.5) { volume.remove("/<other name>") } else { volume.save("/extra", "haka") }
  })

  Devices.cut_power(rng.below(1000))
  paths = texts.entry_list()
    .filter(held => held.key.ends_with("/"))
    .flat_map(held => held.value.map(name => held.key + name))
  lost = rng.sample(paths, min(paths.size, rng.between(1, 2)))
  for path in lost {
    slot = slot_of(path.cut_last('/').1 else panic("it has a name"))
    Devices.wipe(slot.device, slot.offset, slot_size)
  }

  damaged = images()
  if lost.any(path => texts.has(path) or texts.has("{path}/")) {
    for _ in 0..2 { expect Volume.mount() fails Damage.inconsistent }
  } else {
    expect Volume.mount() succeeds
  }

  mounted = images()
  for _, held in texts {
    expect not held.any(text => was_wiped(text, damaged, mounted))
  }
}

test "once a change has returned or a mount has dealt with it, its entry is protected" (seed: u32) {
  var rng = random.new(seed)
  _ = grow_tree(edit rng)
  var volume = Volume.mount()
  is_removal = rng.chance(0.5)
  if is_removal { volume.save("/songs", "waiata") }

  Devices.fail_after(draw_point(edit rng, usual: 34))
  has_returned = finishes(() => {
    if is_removal { volume.remove("/songs") } else { volume.save("/songs", "waiata") }
  })

  if not has_returned {
    if rng.chance(0.5) { Devices.cut_power(rng.below(1000)) } else { Devices.reconnect() }
    volume = Volume.mount()
  }

  Devices.cut_power(rng.below(1000))
  if volume.info("/songs") fails :not_found { return }

  slot = slot_of("songs")
  Devices.wipe(slot.device, slot.offset, slot_size)
  expect try_mount() is none
}

fn was_wiped(text: Str, before: [List<u8>], after: [List<u8>]) -> Bool {
  before.any(image => image.contains(text)) and not after.any(image => image.contains(text))
}
