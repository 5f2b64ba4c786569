// No error holds a name or a path, since a log may be kept where the folder's rule forbids.

import ./devices { Device }

// The devices hold something that neither a volume nor a power cut would have left there.
pub type Damage = bad_bytes(Device, Size) | inconsistent

Damage is Shown {
  fn text(self) -> Text {
    match self {
      :bad_bytes(device, offset) => "device {device} is damaged at byte {offset}"
      :inconsistent => "the directories don't match the blocks that the devices hold"
    }
  }
}
