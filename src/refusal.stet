// Why an edit was refused. A refused edit changes nothing. A conflict with another device is never
// a reason, since conflicts are always settled.
pub type Refusal =
  | out_of_order        // The device's earlier edits haven't all been saved.
  | number_used         // The device has already saved a different edit with this number.
  | unknown_revision    // `seen` is a revision that the device can't have been sent.
  | id_taken            // A new note or paragraph has an id that has been used before.
  | unknown_note        // No note has ever had this id.
  | unknown_paragraph   // No paragraph has ever had this id.
  | repeated_paragraph  // A paragraph is to be moved twice, or to just after itself.
  | too_large           // A note would be over its size limit.
