// Each device numbers its edits from 1. That keeps them in order, and makes it safe to send one
// again when its reply was lost.
import server/store
import ./refusal { Refusal }
import ./stamps { Device, Revision, Stamp }

const receipts_per_device = 10_000

pub type EditNumber = Int where it >= 1

// The digest tells a repeat from a different edit with the same number, which mustn't be confirmed.
pub type Digest = [u8; 32]

data Receipt { digest: Digest, revision: Revision }

pub type Receipts { rows: store.Table<(Device, EditNumber), Receipt> = store.Table() }

pub Receipts is store.Tables

pub fn Receipts.new() -> Receipts { Receipts {} }

// This stays true once the number's own receipt has been dropped.
pub spec fn Receipts.has_used(self, device: Device, number: EditNumber) -> Bool {
  any later: EditNumber { later >= number and @rows.row((device, later)) is not none }
}

pub spec fn Receipts.remembers(self, before: Receipts) -> Bool {
  every device: Device {
    every number: EditNumber {
      @has_used(device, number) or not before.has_used(device, number)
    }
  }
}

pub fn Receipts.next_number(self, device: Device) -> EditNumber {
  claim result == 1 or @rows.row((device, result - 1)) is not none
  claim every number: EditNumber { number < result or @rows.row((device, number)) is none }

  latest = @rows.all().under(device).reversed().first() else return 1
  latest.key().1 + 1
}

// Returns the revision that this edit was saved as, or none if it's the device's next edit.
pub fn Receipts.find_repeat(self, device: Device, number: EditNumber, digest: Digest) -> Revision? {
  next = @next_number(device)
  if number == next { return none }
  if number > next { fail Refusal.out_of_order }
  receipt = @rows.get((device, number)) else fail Refusal.number_used
  if receipt.digest != digest { fail Refusal.number_used }
  receipt.revision
}

pub fn Receipts.add(edit self, stamp: Stamp, digest: Digest) {
  claim @has_used(stamp.device, (old self).next_number(stamp.device))
  claim @remembers(old self)

  number = @next_number(stamp.device)
  @rows.insert((stamp.device, number), Receipt { digest, revision: stamp.revision })
  if number > receipts_per_device { @rows.remove((stamp.device, number - receipts_per_device)) }
}
