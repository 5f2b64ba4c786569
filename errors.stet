// No error holds a name or a path, since a log may be kept where the folder's rule forbids.

import ./devices { Device, max_devices }

// Why a call was refused. Such a call has changed nothing.
pub table Refusal | message: Str {
  bad_path        | "a path starts with /, and its names have at most 255 bytes and aren't . or .."
  not_found       | "there's no such file or folder"
  already_exists  | "that name is taken"
  not_a_folder    | "that isn't a folder"
  not_a_file      | "that isn't a file"
  not_empty       | "the folder isn't empty"
  is_root         | "the root can't be created, replaced, moved or removed"
  inside_itself   | "a folder can't be moved into itself"
  unknown_device  | "the volume has no such device"
  no_device_left  | "a folder would be permitted no device at all"
  no_space        | "the permitted devices are full"
  no_number_left  | "all of the volume's device numbers have been used"
  not_plugged_in  | "there's no device at the next number"
  unusable_size   | "the device is too small or too large"
  foreign_device  | "the device belongs to another volume"
  already_joined  | "the device's label is that of one that's still in the volume"
  is_device_zero  | "device 0 keeps the volume's own records, and can't be removed"
  not_retiring    | "only a retiring device can be removed"
  holds_blocks    | "the device still holds blocks"
  needs_mount     | "a change was interrupted or there's a later mount, so this volume can't be used"
}

Refusal is Shown {
  fn text(self) -> Text { @message }
}

// The devices hold something that neither a volume nor a power cut would have left there.
pub type Damage = bad_bytes(Device, Size) | inconsistent

Damage is Shown {
  fn text(self) -> Text {
    match self {
      :bad_bytes(device, offset) => "device {device} is damaged at byte {offset}"
      :inconsistent => "the directories don't match the blocks that the devices hold"
    }
  }
}

// The disks aren't the ones that a format, a mount or the removal of a device needs.
pub type BadDevices = wrong_count | bad_size(Device) | not_formatted(Device) | out_of_place(Device)

BadDevices is Shown {
  fn text(self) -> Text {
    match self {
      :wrong_count => "a volume needs 1 to {max_devices} devices, and a mount needs all of its own"
      :bad_size(device) =>
        "device {device} is missing, too small or too large, or has changed its size"
      :not_formatted(device) => "device {device} has no label"
      :out_of_place(device) => "device {device} belongs in another position or another volume"
    }
  }
}
