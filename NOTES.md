# Notes

## Rules that must always hold
README.md's "Limits" says where damage, a wrong disk or an older image can defeat these.

1. Nothing of ours is ever written to a device that our rule or its standing forbids: no contents, inner names, journal entries or temporary copies. That holds when our devices are full, in the middle of a relocation, and whichever `Volume` the program calls.
2. Our rule never comes to permit a device that it didn't name.
3. What we're told has gone is gone. When the latest `Volume` says that a relocation is done, no copy of our material is left on a device that we forbid, not even of what we had deleted or overwritten. When a removal returns, none of the names or contents that it removed is left on any device. A removed device holds nothing of anyone's.
4. The latest `Volume`'s audit tells us every place where our bytes lie.
5. A call changes only what it has to. A relocation moves only the blocks that break the rule, a removal takes and changes nothing outside its path, and a change that's refused changes nothing.
6. Nothing that we saved is lost or garbled by a power cut, by a call to an older `Volume`, or by unplugging a removed device. A change that returned is kept, one that was interrupted happens wholly or not at all, and a relocation carries on from where it stopped.
7. A mount never takes a lost entry for a removal. It wipes only what a change had given up or left unfinished.
8. A mount never gives us a file that nobody saved there, and what we have removed never becomes part of a file or a folder that's made later.
9. One disk is never taken for another. A disk in the wrong position is never written to, wiped or read as ours, no relocation or removal succeeds by way of one, and a join never destroys another volume's material.

## Other rules
**Rules and standings**
- The importing program decides who may change a rule or a standing. The package has no users.
- What's moved out keeps its own rule, and loses those that it inherited. A file has no rule of its own, so moving it to a more open folder opens it up.
- A folder's own name and rule belong to the folder around it, so they may lie on a device that the folder itself forbids. A new name belongs to the folder that it's given in, from the moment that the move is tried.
- The volume's own records, and the journal entries that change them, lie on device 0 whatever the rules and its standing say. So every change and read needs device 0.
- A rule, a standing or a move that would leave any folder no device is refused.

**Space**
- A rule, a standing or a move is accepted even if there's no room to relocate into. The relocation then stalls, and goes on when space is freed or more devices are permitted. It never moves a well-placed block to make room, so folders that have to trade places on full devices can stall. No room is held back for it from other changes, and room that's been freed is counted only once.
- Progress is for the whole volume. One folder's relocation is finished when its audit has no misplaced blocks.
- A change in a folder is refused for lack of space if the directory block that it needs is misplaced and can't move yet. That includes changing an inner folder's rule.
- Changing a file needs room for the new blocks beside the old ones, even to cut it short in the middle of a block. Files have no holes, and a directory keeps its blocks until it's removed.
- Joining, changing a standing and removing a device need no free space. Giving a device the standing that it has writes nothing.
- A retiring device's free blocks are still counted as free, though no folder may use them.

**Names**
- Paths start with `/`, and can't use `.` or `..`. Names are compared byte for byte, so two ways of encoding a macron make two names.
- A move never replaces what's at its destination.
- A name may hold control characters. A printed report shows those as `\xHH`. It shows a backslash as `\x5c`, unless that backslash already begins such an escape.
- No error holds a name or a path, since logs may be kept anywhere.

**Mounts, formats and joins**
- An older `Volume` is refused before its path is looked at, and even if the call would have changed nothing.
- A mount that fails with `Damage` doesn't stop an older `Volume`, which may still be able to read the material.
- A mount needs each device in its own position. It fails with `Damage` for a damaged seal, tag, roster or directory, even one in a folder whose removal was interrupted. It does so too if a file's blocks aren't the versions that its entry was saved with, even where they'd make up its earlier contents.
- A `Rack` fails any call that goes past a device's end, with `DeviceFailure`.
- A format that's interrupted leaves the old volume whole, an empty one, or devices that can't be mounted. Those may still hold old material until they're formatted again.
- The count of mounts outlasts a format, and generations outlast an interrupted one. Generations wrap round after 65,535 formats, and then it's only the count that tells two with the same number apart.
- A join refuses a disk whose label is another volume's, or that of a device that's still in this one, even if it holds no block. A label that an interrupted join or removal left never passes for the device that has the number since.
