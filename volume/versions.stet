// Which of the versions and copies that a mount finds make up a file or a directory.

part of homefs

// Whether each chosen block is on a permitted device, if any copy of it that was offered is.
spec fn prefers_permitted(offered: [Found], chosen: [Address], permitted: DeviceSet) -> Bool {
  every copied in offered {
    every kept in offered {
      if kept.tag == copied.tag
          and chosen.has(kept.address)
          and permitted.has(copied.address.device) {
        permitted.has(kept.address.device)
      }
    }
  }
}

// Chooses the blocks that make up a file or a directory. Its other blocks are stale: drafts that
// were never committed, and blocks that had been replaced, cut off or relocated, but not yet wiped.
fn Loader.claim_blocks(edit self, owner: Entry, permitted: DeviceSet) -> List<Address> {
  spec offered = (old self).candidates(owner.id)

  proved require store.lists_each_once(offered)
  claim if succeeds {
    not @unclaimed.has(owner.id) and every other: u64 {
      other == owner.id or identical(@unclaimed.get(other), (old @unclaimed).get(other))
    }
  }

  claim if succeeds and owner.body is :file(file) { file.size <= result.size * block_size }
  claim if succeeds {
    every index, address in result {
      any found in offered { found.address == address and found.tag.index == index }
    }
  }

  claim if succeeds {
    every address: Address {
      @stale.has(address)
        == ((old @stale).has(address)
          or (not result.has(address) and any found in offered { found.address == address }))
    }
  }

  claim if succeeds { prefers_permitted(offered, result, permitted) }

  candidates = @unclaimed.swap_remove(owner.id) else []
  (count, version) = match owner.body {
    :file(file) => (file.size.ceil_div(block_size), file.version)
    :folder(_) => (Set.of(candidates.map(found => found.tag.index)).size, u64(0))
  }

  if count > candidates.size { fail Damage.inconsistent }
  var chosen = List<Found?>.filled(count, none)
  for at, found in candidates {
    invariant chosen.size == count
    invariant every choice in chosen {
      if choice is some(kept) { kept.tag.version <= version }
    }

    invariant every seen in candidates[..at] {
      if seen.tag.index < count and seen.tag.version <= version {
        chosen[seen.tag.index] is some(kept) and not rank(seen, permitted) > rank(kept, permitted)
      }
    }

    invariant every index, choice in chosen {
      if choice is some(kept) { candidates[..at].has(kept) and kept.tag.index == index }
    }

    invariant every address in old @stale { @stale.has(address) }
    invariant every seen in candidates[..at] { @stale.has(seen.address) or is_chosen(chosen, seen) }
    invariant every address in @stale {
      (old @stale).has(address)
        or any seen in candidates[..at] { seen.address == address and not is_chosen(chosen, seen) }
    }

    if found.tag.index >= count or found.tag.version > version {
      @stale.push(found.address)
      continue
    }

    edit best = chosen[Int(found.tag.index)]
    if best is some(rival) and rank(rival, permitted) > rank(found, permitted) {
      @stale.push(found.address)
    } else if replace(edit best, found) is some(rival) {
      @stale.push(rival.address)
    }
  }

  if owner.body is :file(file) { check_fingerprint(file, chosen) }
  chosen.map(found => found?.address else fail Damage.inconsistent)
}

// Fails if a block of the file has been lost, and another version of it has been chosen instead.
fn check_fingerprint(file: FileState, chosen: [Found?]) {
  saved = file.fingerprint else return
  var fingerprint = Fingerprint {}
  for choice in chosen {
    if choice is some(found) { fingerprint = fingerprint.plus(1, found.tag.version) }
  }

  if fingerprint != saved { fail Damage.inconsistent }
}

// The latest version wins, and of two copies of it, the one that has been relocated.
fn rank(found: Found, permitted: DeviceSet) -> (u64, Bool) {
  (found.tag.version, permitted.has(found.address.device))
}
