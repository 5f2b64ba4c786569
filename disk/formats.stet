// The formats that devices may be in, what each had, and the code that's only there for an earlier
// one. A label gives its format as a version, and device 0's stands for the whole volume. A release
// of this package refuses a version that it doesn't know, as not formatted.

// It had labels, journals, the root's rule, seals, tags and directories. It didn't count its
// mounts, and had no transit slots. Its first mount upgrades it. This code only serves it:
//
//   labels.is_first_format, labels.upgrade   notice it, and make it the second
//   has_lost_entry (volume/leftovers.stet)   allows one stranded owner, as none is in transit
//   Volume.wipe_leftovers                    wipes such an owner's blocks too
//   journal.apply                            replays an entry that fills no slot, which is how
//                                            that format removed things
pub const first: u8 = '1'

// It added the count of mounts and the transit slots. Every new volume starts in it, with the
// devices that it was formatted with, all shared.
pub const second: u8 = '2'

// It added the roster, and a label's `joined_in`. A volume comes to it for good when a device first
// joins or changes its standing. A '3' would be one flipped bit from an earlier version, and then a
// mount would take every device to be shared.
pub const third: u8 = '4'

pub fn is_known(version: u8) -> Bool { [first, second, third].has(version) }

// Four things came later without a new version, so a volume in any format may be without them, and
// a release from before them may still mount it.
//
// A label's generation, which was 0 before. `origin_for` in disks.stet is only there for a device
// that joined without one.
//
// A file's fingerprint, which was zeros before. Such a file has none until it's next saved whole,
// and only `Volume.is_lost_from_file` protects it.
//
// Each mount's own range of ids and versions. Before, a mount carried on from the highest id in the
// tree, so an id could be given again. Those are ids like any others now.
//
// A folder's entry in transit, which stands for all that's in it. A release from before it may fail
// the mount with `Damage` while one is there, and then wipes no block.
