// Who made an edit, and what they knew when they made it.

// Each edit, from any device, adds 1 to the revision, but the first after a start adds far more.
pub type Revision = Int where it >= 0

// A device's name, from the server's settings.
pub type Device = distinct Text

// Says which edit wrote something.
pub data Stamp { device: Device, revision: Revision }

// The maker of the edit that's being applied. `seen` is the revision of the text that the device
// was showing when the edit was made, which is long before `stamp` if it was offline.
pub data Author { stamp: Stamp, seen: Revision }

// A device knows what it had received, and what it has done itself since.
pub fn Author.knows(self, stamp: Stamp) -> Bool {
  stamp.revision <= @seen or stamp.device == @stamp.device
}
