// The blocks of all the devices. Each has a tag, which says whose it is, and a seal, which says
// that it's whole. Whenever the power fails, two things are true of every block:
//
//   If its tag is blank, the block is blank. So no copy of anything is ever lost track of.
//   If it's sealed, its tag and its bytes are complete.
//
// That's why a block is filled in the order tag, bytes, seal, and emptied in the opposite order,
// with a flush after each step. A seal is one byte, so it can't be torn.

part proofs/store

import ../devices { Device, DeviceSet, Devices }
import ../errors { Damage }
import ./allocator { Address, Allocator, Run, are_distinct, runs_of }
import ./disks { Disks }
import ./labels { Label }
import ./layout { Layout, block_size, tag_size }
import ./records

// Where a tag has each of its fields.
const owner_at = 0
const index_at = 8
const version_at = 16
const block_checksum_at = 24

const sealed: u8 = 0xff
const blank_checksum = records.checksum([u8(0); block_size])

// How many blocks' seals and tags are read at a time, since a device's may not fit in memory.
const survey_size = 4096

// Says that a block is the one at `index` in a file or a directory, as of a version of that file.
pub data Tag { owner: u64, index: u64, version: u64 }

pub data Found { address: Address, tag: Tag }

// Blocks of zeros that go among some bytes, ahead of the block at `position`. They're wiped instead
// of written, so that their zeros needn't be in memory.
pub data Gap { position: Size = 0, count: Size = 0 }

// A block that has a tag and no seal. It was being filled or emptied, or else has lost its seal.
// `tag` is none if the tag is torn, which it can only be while the block is blank.
pub data Unsealed { address: Address, tag: Tag?, is_blank: Bool }

// Every block that's in use, as either sealed or not.
pub data Survey { whole: List<Found> = [], unsealed: List<Unsealed> = [] }

pub type Store {
  layouts: List<Layout>,
  pub readonly disks: Disks,
  allocator: Allocator,

  // For proofs, the tag of each block that has been stored whole and hasn't been wiped since.
  pub readonly tags: ProofOnly<SpecMap<Address, Tag>> = proof_only(SpecMap<Address, Tag>()),
}
  // So none of those can be handed out again.
  claim every address, _ in @tags { not @allocator.is_free(address) }

  // Nor is any on a device that's still to join.
  claim every address, _ in @tags { address.device < @allocator.device_count() }

  // The only way for a block to lose its tag is `release`, which wipes it.
  claim every pub method except [release] {
    every address, _ in old @tags { @tags.has(address) }
  }

// Whether `after` has all of these tags, and new ones for these blocks alone.
pub spec fn Store.grows_by(self, addresses: [Address], after: Store) -> Bool {
  every address in addresses { not @tags.has(address) and after.tags.has(address) }
    and every address: Address {
      addresses.has(address) or after.tags.get(address) == @tags.get(address)
    }
}

// Takes every block to be free, until `survey` finds otherwise.
pub fn Store.new(take disks: Disks, take layouts: List<Layout>) -> Store {
  claim result.tags.is_empty()

  Store { allocator: Allocator.new(layouts), layouts, disks }
}

// Takes in a blank device, at the next number.
pub fn Store.add_device(edit self, own: Label, added: Layout) {
  @disks.add(own)
  @layouts.push(added)
  @allocator.add_device(added)
}

pub fn Store.remove_device(edit self, device: Device) {
  @layouts[device] = layout.removed
  @allocator.remove_device(device)
}

// The runs that these blocks make, once each of their disks has been checked. Whatever reads, fills
// or wipes blocks for a mounted volume starts here.
fn Store.checked_runs(self, addresses: [Address]) -> List<Run> {
  runs = runs_of(addresses)
  var checked = DeviceSet {}
  for run in runs {
    if not checked.has(run.device) { @disks.check(run.device) }
    checked.add(run.device)
  }

  runs
}

pub fn Store.room(self, permitted: DeviceSet) -> Size { @allocator.room(permitted) }

pub fn Store.used(self, device: Device) -> Size {
  @layouts[device].block_count - @room(DeviceSet.of([device]))
}

pub fn Store.offset_of(self, address: Address) -> Size {
  @layouts[address.device].block_offset(address.block)
}

// Stores bytes in new blocks. `first` is the first block's tag, and the indexes count up from it.
pub fn Store.put(
  edit self,
  permitted: DeviceSet,
  first: Tag,
  bytes: [u8],
  gap: Gap = Gap {},
) -> List<Address> {
  require bytes.size.ceil_div(block_size) + gap.count <= @room(permitted)
  require gap.position <= bytes.size.ceil_div(block_size)
  claim before Devices.write(device, _, _) { permitted.has(device) }
  claim if succeeds {
    every address in result { permitted.has(address.device) }
  }

  claim if succeeds {
    result.size == bytes.size.ceil_div(block_size) + gap.count and (old self).grows_by(result, self)
  }

  claim if succeeds {
    every at, address in result {
      @tags.get(address) is some(tag) and tag.owner == first.owner and tag.index == first.index + at
    }
  }

  count = bytes.size.ceil_div(block_size) + gap.count
  var tags = List.filled(count * tag_size, u8(0))
  for at in 0..count {
    edit tag = tags.chunk(at, tag_size)
    tag.store_le64(owner_at, first.owner)
    tag.store_le64(index_at, first.index + u64(at))
    tag.store_le64(version_at, first.version)
    tag.store_le32(block_checksum_at, block_checksum(bytes, gap, at))
    records.stamp(edit tag)
  }

  addresses = @fill(permitted, tags, bytes, gap)
  @tags = proof_only(with_tags(@tags, addresses, counting_from(first, count)))
  addresses
}

fn block_checksum(bytes: [u8], gap: Gap, at: Size) -> u32 {
  if gap.position <= at < gap.position + gap.count { return blank_checksum }
  records.checksum(
    bytes.chunk_up_to(if at < gap.position { at } else { at - gap.count }, block_size)
  )
}

// Reads back what was `put` in these blocks, and checks it. The last of them may be partly used.
pub fn Store.get(self, addresses: [Address], size: Size) -> List<u8> {
  require addresses.size == size.ceil_div(block_size)

  (tags, bytes) = @read_unchecked(addresses, size)
  for at, address in addresses {
    saved = tags.load_le32(at * tag_size + block_checksum_at)
    if records.checksum(bytes.chunk_up_to(at, block_size)) != saved {
      fail Damage.bad_bytes(address.device, @offset_of(address))
    }
  }

  bytes
}

// The versions in these blocks' tags.
pub fn Store.read_versions(self, addresses: [Address]) -> List<u64> {
  var versions = List<u64>()
  for run in @checked_runs(addresses) {
    var tags = List.filled(run.count * tag_size, u8(0))
    Devices.read(run.device, @layouts[run.device].tag_offset(run.first), edit tags)
    for at in 0..run.count {
      versions.push(@decode_tag(addresses[run.position + at], tags.chunk(at, tag_size)).version)
    }
  }

  versions
}

// Copies blocks and their tags. A damaged block is copied as it is, so it can't hold up the rest.
pub fn Store.duplicate(edit self, permitted: DeviceSet, addresses: [Address]) -> List<Address> {
  claim before Devices.write(device, _, _) { permitted.has(device) }
  claim if succeeds {
    every address in result { permitted.has(address.device) }
  }

  claim if succeeds {
    result.size == addresses.size and (old self).grows_by(result, self)
  }

  claim if succeeds { are_distinct(result) }
  claim if succeeds {
    every at, address in result {
      if (old @tags).get(addresses[at]) is some(tag) { @tags.get(address) == tag }
    }
  }

  (tags, bytes) = @read_unchecked(addresses, addresses.size * block_size)
  copies = @fill(permitted, tags, bytes, Gap {})
  @tags = proof_only(with_tags(@tags, copies, @tags_of(addresses)))
  copies
}

// Wipes blocks, and frees them. This never writes, so it's safe on a device that's forbidden.
pub fn Store.release(edit self, addresses: [Address]) {
  claim Devices.write never called
  claim if succeeds { Store.wipe_bytes(addresses: addresses) returned _ }
  claim if succeeds {
    every address: Address {
      @tags.get(address) == if addresses.has(address) { none } else { (old @tags).get(address) }
    }
  }

  runs = @checked_runs(addresses)
  for run in runs {
    Devices.wipe(run.device, @layouts[run.device].seal_offset(run.first), run.count)
  }

  flush(runs)
  @wipe_bytes(addresses)
  for run in runs {
    Devices.wipe(run.device, @layouts[run.device].tag_offset(run.first), run.count * tag_size)
  }

  flush(runs)
  @tags = proof_only(@tags.filter((address, _) => not addresses.has(address)))
  for address in addresses { @allocator.mark_free(address) }
}

fn Store.wipe_bytes(self, addresses: [Address]) {
  claim if succeeds {
    every address in addresses {
      any Devices.wipe(device, offset, size) returned _ {
        device == address.device and offset <= @offset_of(address) <= offset + size - block_size
      }
    }
  }

  claim if succeeds {
    after Devices.wipe(device, _, _) returned _ {
      any flush(flushed) returned _ {
        any run in flushed { run.device == device }
      }
    }
  }

  runs = runs_of(addresses)
  for at, run in runs {
    invariant every Devices.wipe(device, _, _) returned _ {
      any done in runs { done.device == device }
    }

    invariant every done in runs[..at] {
      Devices.wipe(
        done.device,
        @layouts[done.device].block_offset(done.first),
        done.count * block_size,
      ) returned _
    }

    Devices.wipe(run.device, @layouts[run.device].block_offset(run.first), run.count * block_size)
  }

  flush(runs)
}

// Reads every tag, and marks the blocks that have one as used.
pub fn Store.survey(edit self) -> Survey {
  claim if succeeds and (old @tags).is_empty() { @is_described_by(result) }

  var survey = Survey {}
  for device in 0..@layouts.size {
    for first in 0..@layouts[device].block_count by survey_size {
      @survey_from(Address { device, block: u32(first) }, edit survey)
    }
  }

  survey
}

// Whether a survey lists each tagged block once, and has none of them among the unsealed.
pub spec fn Store.is_described_by(self, survey: Survey) -> Bool {
  every found in survey.whole { @tags.get(found.address) == found.tag }
    and every address, tag in @tags { survey.whole.has(Found { address, tag }) }
    and lists_each_once(survey.whole)
    and every block in survey.unsealed {
      not @tags.has(block.address) and not @allocator.is_free(block.address)
    }
}

pub spec fn lists_each_once(blocks: [Found]) -> Bool {
  every j in 0..blocks.size {
    every i in 0..j { blocks[i].address != blocks[j].address }
  }
}

fn Store.survey_from(edit self, first: Address, edit survey: Survey) {
  claim if succeeds and (old self).is_described_by(old survey) { @is_described_by(survey) }

  device = first.device
  layout = @layouts[device]
  count = min(survey_size, layout.block_count - first.block)
  var seals = List.filled(count, u8(0)), tags = List.filled(count * tag_size, u8(0))
  Devices.read(device, layout.seal_offset(first.block), edit seals)
  Devices.read(device, layout.tag_offset(first.block), edit tags)

  for at, seal in seals {
    invariant if (old self).is_described_by(old survey) { @is_described_by(survey) }

    bytes = tags.chunk(at, tag_size)
    if seal == 0 and records.is_blank(bytes) { continue }

    address = Address { device, block: first.block + u32(at) }
    @allocator.mark_used(address)
    if seal == 0 {
      survey.unsealed.push(@examine_unsealed(address, bytes))
    } else if seal == sealed {
      tag = @decode_tag(address, bytes)
      survey.whole.push(Found { address, tag })
      @tags = proof_only(@tags.with_entry(address, tag))
    } else {
      fail Damage.bad_bytes(device, layout.tag_offset(address.block))
    }
  }
}

fn Store.decode_tag(self, address: Address, bytes: [u8]) -> Tag {
  if not records.is_intact(bytes) {
    fail Damage.bad_bytes(address.device, @layouts[address.device].tag_offset(address.block))
  }

  Tag {
    owner: bytes.load_le64(owner_at),
    index: bytes.load_le64(index_at),
    version: bytes.load_le64(version_at),
  }
}

fn Store.examine_unsealed(self, address: Address, tag_bytes: [u8]) -> Unsealed {
  var bytes = [u8(0); block_size]
  Devices.read(address.device, @offset_of(address), edit bytes)
  is_blank = records.is_blank(bytes)

  // A tag is complete for as long as its block holds anything.
  is_torn = is_blank and not records.is_intact(tag_bytes)
  Unsealed { address, tag: if is_torn { none } else { @decode_tag(address, tag_bytes) }, is_blank }
}

fn Store.fill(edit self, permitted: DeviceSet, tags: [u8], bytes: [u8], gap: Gap) -> List<Address> {
  claim before Devices.write(device, _, _) { permitted.has(device) }
  claim if succeeds {
    every address in result { permitted.has(address.device) }
  }

  claim identical(@tags, old @tags)
  claim if succeeds {
    result.size == tags.size / tag_size and (old @allocator).hands_out(result, @allocator)
  }

  addresses = @allocator.allocate(permitted, tags.size / tag_size)
  runs = @checked_runs(addresses)
  for run in runs {
    part = tags[run.position * tag_size..][..run.count * tag_size]
    Devices.write(run.device, @layouts[run.device].tag_offset(run.first), part)
  }

  flush(runs)
  gap_end = gap.position + gap.count
  @wipe_bytes(addresses[gap.position..gap_end])
  for run in runs_of(addresses[..gap.position] + addresses[gap_end..]) {
    part = bytes[run.position * block_size..].first_items(run.count * block_size)
    Devices.write(run.device, @layouts[run.device].block_offset(run.first), part)
  }

  flush(runs)
  seals = List.filled(addresses.size, sealed)
  for run in runs {
    Devices.write(run.device, @layouts[run.device].seal_offset(run.first), seals[..run.count])
  }

  flush(runs)
  addresses
}

// Returns the blocks' tags, and their first `size` bytes.
fn Store.read_unchecked(self, addresses: [Address], size: Size) -> (List<u8>, List<u8>) {
  var tags = List.filled(addresses.size * tag_size, u8(0)), bytes = List.filled(size, u8(0))
  for run in @checked_runs(addresses) {
    layout = @layouts[run.device]
    edit run_tags = tags[run.position * tag_size..][..run.count * tag_size]
    Devices.read(run.device, layout.tag_offset(run.first), edit run_tags)
    edit run_bytes = bytes[run.position * block_size..].first_items(run.count * block_size)
    Devices.read(run.device, layout.block_offset(run.first), edit run_bytes)
  }

  (tags, bytes)
}

// Flushes each device that the runs are on, once.
fn flush(runs: [Run]) {
  claim if succeeds {
    every run in runs { Devices.flush(run.device) returned _ }
  }

  var flushed = DeviceSet {}
  for run in runs {
    if not flushed.has(run.device) { Devices.flush(run.device) }
    flushed.add(run.device)
  }
}
