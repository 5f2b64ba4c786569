# Reviews

## 2027-01-09, after `remove_all`

I read all of the code, and tried it through callers that aren't committed:
- README.md's examples, from a program that imports the package. Odd names and paths, and offsets and sizes of 2^56.
- About 5,900 random histories of 300 steps, with writes at the edges of blocks, standings, joins and removals. Two million changes in them were interrupted, and many of the mounts after those too. Each left the state before the change or after it, no old name, and no block outside the audit.
- 100,000 each of appends, folders, moves and single steps of a relocation, a chain of 100,000 folders, a mount after the interrupted removal of 200,000 files and folders, and 10,000 rules on 64 devices. None took a second.
- Disks that were swapped, replaced, restored from an image or damaged, and the gaps that README.md and NOTES.md name.

I found no fault in `remove_all`. There are two bugs elsewhere.

### Bugs

**1. A format under the same id doesn't always stop an older `Volume`, which then destroys the newer one's files.**
- Input: a rack has two devices of 10 blocks. `older = Volume.format(1)`, and it saves "old contents" as /old. Unplug both disks, and plug each into the other's position. `newer = Volume.format(1)`, and it saves "new contents" as /new. Then call `older.read("/old")` and `older.remove_all("/old")`.
- Right answer: both are refused with `needs_mount`. NOTES.md says that "any format stops the older volumes, even under the same id", and README.md says the same of any format. Rule 7 says that no saved file is lost, whichever `Volume` the program calls.
- What it did: the read returned "new contents", and the removal succeeded. `newer.read("/new")` then failed with `Damage`, and a mount found an empty root.
- It breaks rule 1 too. If `older` made /iwi with the rule {1} before the swap, its save in /iwi after the format succeeds, and lands on the disk that had been device 0.
- It also happens without a swap, when a blank disk of the same size takes device 0's place before the format. In that run `older` had made /open, and `newer` had saved /new. `older.save("/stale", "x")` succeeded, and the next mount failed with `Damage`.
- In each run, the id and the sizes were the same as before, and neither volume had been mounted again. After a swap and `Volume.format(2)`, the older one was refused.

**2. Two different folders can print as the same path in an audit.** This one is small.
- Input: make a folder whose name is `a`, a line feed and `b`, with the rule {0}. Make another whose name is the six characters `a\x0ab`, with the rule {1}. Print their reports.
- Right answer: the second prints as `/a\x5cx0ab may be on [1]`, since NOTES.md says that a report shows backslashes as `\xHH`.
- What it did: it printed `/a\x0ab may be on [0]` and `/a\x0ab may be on [1]`, so a reader can't tell whose line is whose. The names `c\d` and `c\x5cd` also print alike.

### For the owner to decide

Each of these is a stated limit, or lies outside what's promised. I saw each happen, and each could hurt a community.

1. **Should a mount notice a disk that was restored from an older image?** README.md offers images "to save", and doesn't say that they must all be restored together. With two devices, give /iwi the rule {1} and a file, and save device 1's image. Remove /iwi with `remove_all`, mount, and make /open with no rule. Put the image back, and mount. The withdrawn file is now /open/karakia, readable and permitted both devices. In another run, a file that had been saved again read as its earlier contents. Neither gave an error.
2. **Should a `Volume` notice that a disk was changed under it?** README.md says not to do this, but putting the new disk in the old one's bay is an easy mistake. With three devices, give /iwi the rule {1} and a file, and then set its rule to {2}. Put a blank disk of the same size in position 1. `relocate` returns `:done`, though the real disk still holds the contents. The file then reads as damaged, and a mount fails with `Damage` even with the real disk back.
3. **Should replacing a worn disk warn of damage that will stop every mount?** Flip one bit of a file's tag, or of a directory entry, on device 1 of a mounted volume. Retiring it relocates to `:done`, `remove_device` succeeds, and the file still reads. The damage has been copied to the good disk, so the next mount fails for everyone, and there's no repair tool. A lost disk also stops every mount, even one that's retiring and empty.
4. **Should a relocation avoid a stall that another order avoids?** Four devices have 20, 1, 1 and 1 blocks. /x, /y and /z each hold one empty file, and have the rules {0}, {2} and {3}. Set /y and then /x to {1, 3}, and /z to {2}. Relocating gives device 1 to /x, and ends `:stalled(2)`, with /y and /z left to trade places. If /x's rule is set before /y's, it ends `:done`. NOTES.md allows a stall when folders "have to trade places", but these didn't have to.
5. **Is it acceptable that zeroed tags let a withdrawal report success?** With two devices of 10 blocks, give /iwi the rule {1} and a file. Zero device 1's seals and tags (330 bytes from byte 4096), and mount. /iwi is empty, and `remove_all` returns 0 files, 1 folder and 0 blocks. The name and the contents are still on device 1. README.md names this limit for the audit and relocations, but not for removals.
6. **Should the label's version be checked for damage?** Reserve device 1 of two, and change byte 7 of device 0 from `4` to `2`, which is two bits. The mount succeeds, and device 1 is shared again.

## 2027-01-09, a second look

The code is the same as in the review above, so its findings still stand. I read the code again, and tried what that review didn't, through callers that aren't committed:
- Four earlier packages, built from the history, beside today's. Each of 60,000 random histories ended in a power cut, and then any of the five mounted its devices in turn, often with interruptions. Today's package always found the same files as the one that wrote them.
- Devices whose failing call does some or all of its work, which a `Rack` never does. Each of 88,000 interrupted changes left the state before it or after it, and no name or contents outside the audit.
- Damage on top of a power cut, a block that can't be read, and a disk from another volume.
- A device of 16 TiB, a file of 64 GiB, relocations of many rules in small steps, control characters in names, and the demo.
- The ticket's slip, of counting on room from blocks that have left. tests/competing.tests catches it.

I found no fault in `remove_all` either. There are two more bugs elsewhere.

### Bugs

**1. After a power cut, one zeroed seal makes a mount mix a file's old and new contents, without an error.**
- Input: one device has 10 blocks. Save 8,192 bytes of `a` as /f. Call `rack.fail_after(9)`, and save 8,192 bytes of `b` as /f, which fails. Call `rack.cut_power(0)`. Zero byte 4099 of the device, which is the seal of the first new block. Mount, and read /f.
- Right answer: the mount fails with `Damage` and wipes no block, or else /f is all `b`, as it is when that byte is left alone. NOTES.md says that a damaged seal "fails the mount, which then wipes no block", and rule 4 says that an interrupted change "happens wholly or not at all". This isn't one of README.md's two kinds of unnoticed zeros, since the tag is intact.
- What it did: the mount succeeded, and /f read as 4,096 bytes of `a` and then 4,096 of `b`, which nobody ever saved. The mount also wiped the first block of `b`, which was whole until then, so the file can't be rescued.
- It happens for each `fail_after` from 9 to 13, and with byte 4100 the halves are the other way round. With 15, the same damage fails the mount, as it should.

**2. With many different rules, a relocation in small steps takes minutes, where one call takes a second.**
- Input: as in test/many_rules.stet, there are 64 devices, and 10,000 folders on device 0 are each given their own rule, which names about half of the others. Here each folder holds one file of 20 blocks, and the other devices have 10,000 blocks each. Call `relocate(max_blocks: 1)` until it's done.
- Right answer: a few seconds. One call moves these 210,000 blocks in 0.3 s, and single steps take 3 s in all if the folders share a rule. That test says that the time shouldn't grow "with the square of the rules", and small steps are how README.md shows a relocation.
- What it did: it took 939 s, and did end `:done`.
- README.md's own loop, with `max_blocks: 64`, took 9 s. With files of 100 blocks and a tenth more room than they need, it took 65 s, against 1.3 s for one call. It takes thousands of different rules: 1,000 on 16 devices needed only 7 s for 201,000 single steps.

### For the owner to decide

Each of these is a stated limit, or lies outside what's promised. I saw each happen.

1. **Should one unreadable block hold up everyone's relocation?** With four devices, give /a the rule {1} and /b the rule {2}, each with a file. Set /a to {0} and /b to {3}. Have device 1 fail only the reads that touch /a's file, as a bad sector would. Each of six tries at `relocate` failed and needed a new mount, and /b never moved, though both of its devices were sound. The error names only the device. It finished once the file was removed.
2. **Should a mount check a relocated copy before it wipes the original?** With three devices of 10 blocks, give /iwi the rule {1} and a file that holds "waiata", and set its rule to {2}. Interrupt `relocate` with `fail_after(11)` and a power cut, and flip one bit of "waiata" on device 2. The mount succeeds, and wipes the good copy on device 1. The file then reads as damaged for good. README.md says that the permitted copy always wins.
3. **Should a join wipe a disk that may be another volume's?** It did so in two cases, and returned a number. In one, a single bit of the disk's label was flipped. In the other, both volumes were formatted on two devices by `Volume.format(1)`, as in README.md's example, and the disk had joined its own volume later. README.md never says that each volume needs its own id. Only the comment on `format` does.
4. **Should others' full disks stop a community from narrowing its rule?** Four devices have 10, 2, 10 and 10 blocks, and the last two are reserved. /other has the rule {1} and a file that fills that device, and /iwi has the rule {2, 3}. Retiring device 0 stalls on the root's directory. Setting /iwi's rule to {3} is then refused with `no_space`, though both of its devices are empty, and its next file lands on device 2. NOTES.md allows this.
5. **Should a rule on the root open a reserved device to every folder?** With three devices, reserve 1 and 2, and make /open with no rule. Set the root's rule to {0, 1}, which looks as if it only narrows. A file saved in /open then went to device 1. The table of standings allows this.
6. **Should two spellings of a macron make two folders?** Make /whānau with U+0101 and the rule {1}, and again with `a` and U+0304 and no rule. Both are accepted, and their paths look the same in an audit. A file saved under the second went to device 0, and stayed there after `remove_all` of the first. NOTES.md allows this.
7. **Should the root give back its directory blocks?** Save 30,000 empty files in the root on device 0, and remove them all. The empty root keeps 2,143 blocks, and can't be removed. Retiring device 0 to a device of 100 blocks then ends `:stalled(2043)`, and a volume with nothing in it refuses a file of one byte. NOTES.md says that a directory keeps its blocks.
8. **Should README.md give the memory that a mount needs?** It gives 8 bytes for each block in use. With 64 GiB in use, a mount took my caller's peak from 0.75 GB to 2.8 GB, which is about 130 bytes a block. So a machine can fill a volume that it then can't mount.
