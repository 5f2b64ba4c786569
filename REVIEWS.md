# Reviews

## 2027-01-09, after `remove_all`

I read all of the code, and tried it through callers that aren't committed:
- README.md's examples, from a program that imports the package. Odd names and paths, and offsets and sizes of 2^56.
- About 5,900 random histories of 300 steps, with writes at the edges of blocks, standings, joins and removals. Two million changes in them were interrupted, and many of the mounts after those too. Each left the state before the change or after it, no old name, and no block outside the audit.
- 100,000 each of appends, folders, moves and single steps of a relocation, a chain of 100,000 folders, a mount after the interrupted removal of 200,000 files and folders, and 10,000 rules on 64 devices. None took a second.
- Disks that were swapped, replaced, restored from an image or damaged, and the gaps that README.md and NOTES.md name.

I found no fault in `remove_all`. There are two bugs elsewhere.

### Bugs

**1. A format under the same id doesn't always stop an older `Volume`, which then destroys the newer one's files.**
- Input: a rack has two devices of 10 blocks. `older = Volume.format(1)`, and it saves "old contents" as /old. Unplug both disks, and plug each into the other's position. `newer = Volume.format(1)`, and it saves "new contents" as /new. Then call `older.read("/old")` and `older.remove_all("/old")`.
- Right answer: both are refused with `needs_mount`. NOTES.md says that "any format stops the older volumes, even under the same id", and README.md says the same of any format. Rule 7 says that no saved file is lost, whichever `Volume` the program calls.
- What it did: the read returned "new contents", and the removal succeeded. `newer.read("/new")` then failed with `Damage`, and a mount found an empty root.
- It breaks rule 1 too. If `older` made /iwi with the rule {1} before the swap, its save in /iwi after the format succeeds, and lands on the disk that had been device 0.
- It also happens without a swap, when a blank disk of the same size takes device 0's place before the format. In that run `older` had made /open, and `newer` had saved /new. `older.save("/stale", "x")` succeeded, and the next mount failed with `Damage`.
- In each run, the id and the sizes were the same as before, and neither volume had been mounted again. After a swap and `Volume.format(2)`, the older one was refused.

**2. Two different folders can print as the same path in an audit.** This one is small.
- Input: make a folder whose name is `a`, a line feed and `b`, with the rule {0}. Make another whose name is the six characters `a\x0ab`, with the rule {1}. Print their reports.
- Right answer: the second prints as `/a\x5cx0ab may be on [1]`, since NOTES.md says that a report shows backslashes as `\xHH`.
- What it did: it printed `/a\x0ab may be on [0]` and `/a\x0ab may be on [1]`, so a reader can't tell whose line is whose. The names `c\d` and `c\x5cd` also print alike.

### For the owner to decide

Each of these is a stated limit, or lies outside what's promised. I saw each happen, and each could hurt a community.

1. **Should a mount notice a disk that was restored from an older image?** README.md offers images "to save", and doesn't say that they must all be restored together. With two devices, give /iwi the rule {1} and a file, and save device 1's image. Remove /iwi with `remove_all`, mount, and make /open with no rule. Put the image back, and mount. The withdrawn file is now /open/karakia, readable and permitted both devices. In another run, a file that had been saved again read as its earlier contents. Neither gave an error.
2. **Should a `Volume` notice that a disk was changed under it?** README.md says not to do this, but putting the new disk in the old one's bay is an easy mistake. With three devices, give /iwi the rule {1} and a file, and then set its rule to {2}. Put a blank disk of the same size in position 1. `relocate` returns `:done`, though the real disk still holds the contents. The file then reads as damaged, and a mount fails with `Damage` even with the real disk back.
3. **Should replacing a worn disk warn of damage that will stop every mount?** Flip one bit of a file's tag, or of a directory entry, on device 1 of a mounted volume. Retiring it relocates to `:done`, `remove_device` succeeds, and the file still reads. The damage has been copied to the good disk, so the next mount fails for everyone, and there's no repair tool. A lost disk also stops every mount, even one that's retiring and empty.
4. **Should a relocation avoid a stall that another order avoids?** Four devices have 20, 1, 1 and 1 blocks. /x, /y and /z each hold one empty file, and have the rules {0}, {2} and {3}. Set /y and then /x to {1, 3}, and /z to {2}. Relocating gives device 1 to /x, and ends `:stalled(2)`, with /y and /z left to trade places. If /x's rule is set before /y's, it ends `:done`. NOTES.md allows a stall when folders "have to trade places", but these didn't have to.
5. **Is it acceptable that zeroed tags let a withdrawal report success?** With two devices of 10 blocks, give /iwi the rule {1} and a file. Zero device 1's seals and tags (330 bytes from byte 4096), and mount. /iwi is empty, and `remove_all` returns 0 files, 1 folder and 0 blocks. The name and the contents are still on device 1. README.md names this limit for the audit and relocations, but not for removals.
6. **Should the label's version be checked for damage?** Reserve device 1 of two, and change byte 7 of device 0 from `4` to `2`, which is two bits. The mount succeeds, and device 1 is shared again.
