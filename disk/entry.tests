test "an entry reads back as it was written" (entry: Entry) {
  if entry.name.size > max_name_size or entry.body == :folder(DeviceSet {}) { return }
  expect Entry.decode(entry.encode()) == entry
}

test "the longest name fits, and a change to any byte is noticed" {
  entry = Entry { id: 1, name: "ā".repeat(127) + "a", body: :folder(DeviceSet.of([63])) }
  expect Entry.decode(entry.encode()) == entry
  for at in 0..slot_size {
    var slot = entry.encode()
    slot[at] ^= 0x10
    expect Entry.decode(slot) is none
  }
}

test "an entry of an unknown kind isn't taken for a file or a folder" {
  var slot = Entry { id: 1, name: "a", body: :folder(none) }.encode()
  slot[0] = each(0, 3)
  records.stamp(edit slot)
  expect Entry.decode(slot) is none
}

expect Entry.decode([u8(0); slot_size]) is none
expect is_valid_name("Ngāti Awa") and is_valid_name("...") and is_valid_name("a".repeat(255))
expect not is_valid_name(each("", ".", "..", "a/b", "a".repeat(256)))
