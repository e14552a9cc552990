// Why an edit was refused. A refused edit changes nothing. A conflict with another device is only
// a reason for a revert, or if keeping both texts would overfill a note.
pub type Refusal =
  | out_of_order        // The device's earlier edits haven't all been saved.
  | number_used         // The number went to a different edit, or to one too old to compare.
  | unknown_revision    // `seen` is a revision that the device can't have been sent.
  | id_taken            // A new note or paragraph has an id that has been used before.
  | unknown_note        // No note has ever had this id.
  | unknown_paragraph   // No paragraph has ever had this id.
  | repeated_paragraph  // A paragraph is to be moved twice, or to just after itself.
  | merged              // The note to be reverted has been merged, which is final.
  | unknown_past        // The revision isn't an entry that left the note live.
  | unseen_change       // The note to be reverted has an entry or text that the device hadn't seen.
  | too_large           // A note would be over its size limit.
