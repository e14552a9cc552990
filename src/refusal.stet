// Why an edit was refused. A refused edit changes nothing. None of these is a conflict with another
// device, since conflicts are always settled.
pub type Refusal =
  | id_taken  // A new note has an id that has been used before.
