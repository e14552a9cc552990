// All that the server saves.
import format
import json { Json }
import sha256
import server/saved_state
import server/store
import ./collection { Collection }
import ./difference
import ./edits { Edit }
import ./feed { Feed }
import ./receipts { EditNumber, Receipts }
import ./refusal { Refusal }
import ./sizes
import ./stamps { Author, Device, Revision, Stamp }

pub type State {
  pub readonly revision: Revision = 0,
  pub readonly collection: Collection = Collection.new(),
  pub readonly feed: Feed = Feed.new(),
  pub readonly receipts: Receipts = Receipts.new(),
}

pub State is store.Tables

pub const database = saved_state.Database<State>.new()

pub State is saved_state.Stored {
  fn rules(before: State, after: State, edit tx: saved_state.Tx) {
    after.collection.guard_rules(before.collection, edit tx)
  }
}

pub fn State.new() -> State { State {} }

// An edit as a device sends it.
pub data Submission is Json { number: EditNumber, seen: Revision, change: format.Flat<Edit> }

// Applies an edit unless it's a repeat, and returns the revision that it was saved as. If this
// fails, discard the State.
pub fn State.submit(edit self, device: Device, submission: Submission) -> Revision {
  digest = sha256.sha256(json.encode(submission))
  if @receipts.find_repeat(device, submission.number, digest) is some(revision) { return revision }
  if submission.seen > @revision { fail Refusal.unknown_revision }

  @revision += 1
  author = Author { stamp: Stamp { device, revision: @revision }, seen: submission.seen }
  before = copy @collection
  edits.apply(edit @collection, author, submission.change.value)
  changed = difference.compare(before, @collection)
  for id in changed.homes(@collection) { sizes.check_note(@collection, id) }

  @feed.record(before, @collection, changed, @revision)
  @receipts.add(author.stamp, digest)
  @revision
}
