// How the tags that proofs keep track of change.

part of store

// These tags, with one more for each block.
spec fn with_tags(
  tags: SpecMap<Address, Tag>,
  addresses: [Address],
  added: [Tag],
) -> SpecMap<Address, Tag> {
  require added.size == addresses.size
  claim every address: Address {
    addresses.has(address) or result.get(address) == tags.get(address)
  }

  claim if are_distinct(addresses) {
    every at, address in addresses { result.get(address) == added[at] }
  }

  if addresses.is_empty() { return tags }
  last = addresses.size - 1
  with_tags(tags, addresses[..last], added[..last]).with_entry(addresses[last], added[last])
}

// The tags of this many blocks in a row.
spec fn counting_from(first: Tag, count: Size) -> [Tag] {
  require count == 0 or first.index + count - 1 <= u64.max_value()

  range_list(0, count).map(at => Tag { ..first, index: u64(first.index + at) })
}

spec fn Store.tags_of(self, addresses: [Address]) -> [Tag] {
  addresses.map(address => @tags.get(address) else Tag { owner: 0, index: 0, version: 0 })
}
