# Notes

## Open questions
- **May an inner folder use a device that the folder around it forbids?** The spec doesn't say. We take an inner folder to be part of the outer one's contents, so its rule can only narrow. A folder is permitted the devices that its own rule and every rule above it name.
- **Does a restriction follow material that is moved out?** A folder's own rule moves with it. What it inherited doesn't, and a file has no rule of its own, so moving it to a more open folder opens it up.
- **Who may change a rule?** The package has no users, so the program that imports it has to decide.

## Rules that must always hold
1. Nothing of ours is ever written to a device that we forbid: no contents, inner names, journal entries or temporary copies. That holds when our devices are full, and in the middle of a relocation.
2. When we're told that a relocation is done, no copy of our material is left on a device that we forbid, not even of what we had deleted or overwritten.
3. A relocation moves only the blocks that break the rule.
4. A power cut never loses or garbles our material. A change that returned is kept, one that was interrupted happens wholly or not at all, and a relocation carries on from where it stopped.
5. The audit tells us every place where our bytes lie.
6. A change that's refused changes nothing.
