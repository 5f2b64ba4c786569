# Notes

## Rules that must always hold
README.md's "Limits" says where damage, a wrong disk or an older image can defeat these.

1. Nothing of ours is ever written to a device that our rule or its standing forbids: no contents, inner names, journal entries or temporary copies. That holds when our devices are full, in the middle of a relocation, and whichever `Volume` the program calls.
2. Our rule never comes to permit a device that it didn't name.
3. What we're told has gone is gone. When the latest `Volume` says that a relocation is done, no copy of our material is left on a device that we forbid, not even of what we had deleted or overwritten. When a removal returns, none of the names or contents that it removed is left on any device. A removed device holds nothing of anyone's.
4. The latest `Volume`'s audit tells us every place where our bytes lie.
5. A call changes only what it has to. A relocation moves only the blocks that break the rule, a removal takes and changes nothing outside its path, and a change that's refused changes nothing.
6. Nothing that we saved is lost or garbled by a power cut, by a call to an older `Volume`, or by unplugging a removed device. A change that returned is kept, one that was interrupted happens wholly or not at all, and a relocation carries on from where it stopped.
7. A mount never takes a lost entry for a removal. It wipes only what a change had given up or left unfinished.
8. A mount never gives us a file that nobody saved there, and what we have removed never becomes part of a file or a folder that's made later.
9. One disk is never taken for another. A disk in the wrong position is never written to, wiped or read as ours, no relocation or removal succeeds by way of one, and a join never destroys another volume's material.

## Other rules
- A folder is permitted the shared devices that its own rule and every rule above it name. If there's any such rule, it's permitted the reserved ones that they all name too. It's never permitted one that's retiring or removed.
- What's moved out keeps its own rule, and loses those that it inherited. A file has no rule of its own, so moving it to a more open folder opens it up.
- The importing program decides who may change a rule or a standing. The package has no users.
- A folder's own name and rule belong to the folder around it, so they may lie on a device that the folder itself forbids. The root's rule and the standings, and the journal entries that change them, lie on device 0 whatever the rules and its standing say.
- A new name belongs to the folder that it's given in, from the moment that the move is tried.
- A rule, a standing or a move that would leave any folder no device is refused.
- A rule, a standing or a move is accepted even if there's no room to relocate into. The relocation then stalls, and goes on when space is freed or more devices are permitted. It never moves a well-placed block to make room.
- A relocation finishes if all the misplaced blocks fit in the room that's free. It also counts on the room that they'll leave, but folders that have to trade places on full devices can stall. No room is held back for it from other changes.
- A change in a folder is refused for lack of space if the directory block that it needs is misplaced and can't move yet. That includes changing an inner folder's rule.
- Progress is for the whole volume. One folder's relocation is finished when its audit has no misplaced blocks.
- Changing a file needs room for the new blocks beside the old ones, even to cut it short in the middle of a block. Files have no holes, and a directory keeps its blocks until it's removed.
- Removing a folder with everything in it is one change, so rule 6 covers all of it. If it's interrupted once the folder has left the tree, the next mount wipes the rest. Until then, an earlier package may refuse the volume as damaged, and then wipes no block.
- Such a removal needs no free space and moves no block, whatever the inner folders' rules, and even while a relocation is pending or stalled. Its misplaced blocks stop counting in progress, and the room that they leave is counted once, as free.
- A move never replaces what's at its destination.
- Paths start with `/`, and can't use `.` or `..`. Names are compared byte for byte, so two ways of encoding a macron make two names.
- A name may hold control characters. A printed report shows those as `\xHH`. It shows a backslash as `\x5c`, unless that backslash already begins such an escape.
- A mount counts itself on device 0, whatever the rules say, and the count outlasts a format. A format also gives its labels a later generation than any of its disks had. So it stops each older volume that any of them belonged to, in any position, even under the same id and after an interrupted format. Generations wrap round after 65,535 formats, and then it's only the count that tells two with the same number apart.
- An older `Volume` is refused before its path is looked at, and even if the call would have changed nothing.
- A mount that fails with `Damage` doesn't stop an older `Volume`, which may still be able to read the material.
- A mount needs every device that hasn't been removed, each in its own position, and doesn't touch any other position. A volume that's mounted needs device 0 for each change and read.
- A format takes every position, so it's refused if one is empty.
- A device joins at the first number that has never been used, and is wiped. It's refused if its label is another volume's, or that of a device that's still in this one. Failing that, it's refused as foreign if it begins with "homefs" and has any seal or tag, even if it's an old copy of a device that we removed. A label that an interrupted join or removal left doesn't stop it, and never passes for the device that has the number since.
- Only a retiring device that holds no block can be removed, and never device 0. It has to be plugged in, since it's wiped. Rules may still name its number.
- Joining, changing a standing and removing need no free space. Giving a device the standing that it has writes nothing.
- A retiring device's free blocks are still counted as free, though no folder may use them.
- A format that's interrupted leaves the old volume whole, an empty one, or devices that can't be mounted. Those may still hold old material until they're formatted again.
- A damaged block fails the reads that touch it. A damaged seal, tag, directory or record of the standings fails the mount, which then wipes no block, and there's no repair tool. That includes a damaged directory in a folder whose removal was interrupted. README.md gives the two kinds of zeros that may go unnoticed.
- A mount fails with `Damage` if a file's blocks aren't the versions that its entry was saved with, even where they'd make up its earlier contents.
- Once a mount has upgraded devices of the first format, the package that wrote them refuses them as not formatted. It couldn't keep rules 1, 6 and 7 on them.
- Once a device has joined or changed its standing, both earlier packages refuse the volume as not formatted. Until then it stays in the second format, even if it's new.
- No error holds a name or a path, since logs may be kept anywhere.
