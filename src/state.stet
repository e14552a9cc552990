// All that the server saves.
import format
import json { Json }
import sha256
import server/saved_state
import server/store
import ./collection { Collection }
import ./difference
import ./edits { Edit }
import ./feed { Feed }
import ./history { History }
import ./names { ParagraphId }
import ./receipts { EditNumber, Receipts }
import ./refusal { Refusal }
import ./sizes
import ./stamps { Author, Device, Revision, Stamp }
import ./visits { Visits }

pub type State {
  pub readonly revision: Revision = 0,
  pub readonly collection: Collection = Collection.new(),
  pub readonly feed: Feed = Feed.new(),
  pub readonly history: History = History.new(),
  pub readonly receipts: Receipts = Receipts.new(),
  visits: Visits = Visits.new(),
}

pub State is store.Tables

pub const database = saved_state.Database<State>.new()

pub State is saved_state.Stored {
  fn rules(before: State, after: State, edit tx: saved_state.Tx) {
    after.collection.guard_rules(before.collection, edit tx)
    after.history.guard_rules(before.history, edit tx)
    tx.guard_rule("a revision is below 2^53", after.revision < visits.revision_limit)

    // These never run. Every change to the store has to prove them.
    if not tx.skips_proof {
      proved require if before.is_valid() { after.is_valid() }
      proved require after.receipts.remembers(before.receipts)
      proved require after.revision >= before.revision
      proved require after.collection.shares_namings_to(before.collection, before.revision)
    }
  }
}

// This is true of a new server, and `rules` has every change prove that it stays true.
spec fn State.is_valid(self) -> Bool {
  @collection.is_sound()
    and @collection.has_namings_to(@revision)
    and @visits.is_valid_at(@revision)
}

pub proof fn new_state_is_valid() { claim State {}.is_valid() }

pub fn State.new() -> State { State {} }

// Call this each time that the server starts, before any device signs in. `skip` comes from
// `visits.random_skip`.
pub fn State.start(edit self, skip: Size, now: Moment) {
  // A restart turns no device away.
  claim every device: Device {
    every seen: Revision {
      @may_have_sent(device, seen) == (old self).may_have_sent(device, seen)
    }
  }

  // If this is a backup, no device is believed about any revision that came after it.
  claim if (old self).is_valid() and (@revision > 0 or not (old @visits).is_new()) {
    every device: Device {
      every lost: Revision { lost <= @revision or not @visits.covers(device, lost) }
    }
  }

  claim @visits.revision_after(@revision) == old @revision + skip + 1

  @visits.start_run(@revision, skip)
  @history.start(@revision, now)
}

fn State.may_have_sent(self, device: Device, seen: Revision) -> Bool {
  seen <= @revision and @visits.covers(device, seen)
}

// Begins a device's visit, or returns false if this copy of the data never sent it that revision.
pub fn State.admit(edit self, device: Device, seen: Revision) -> Bool {
  claim result == (seen <= old @revision and (old @visits).covers(device, seen))
  claim @revision == old @revision

  // Signing in only vouches for this device, and for the revisions from now on.
  claim every other: Device {
    every revision: Revision {
      if not result or other != device or revision < @revision {
        @visits.covers(other, revision) == (old @visits).covers(other, revision)
      }
    }
  }

  if not @may_have_sent(device, seen) { return false }
  @visits.begin(device, @revision)
  true
}

// An edit as a device sends it.
pub data Submission is Json { number: EditNumber, seen: Revision, change: format.Flat<Edit> }

// Applies an edit unless it's a repeat, and returns the revision that it was saved as. If this
// fails, discard the State.
pub fn State.submit(edit self, device: Device, submission: Submission, now: Moment) -> Revision {
  claim @revision >= old @revision
  claim @collection.shares_namings_to(old @collection, old @revision)
  claim if succeeds and (old self).is_valid() { @is_valid() }

  // Whatever the edit, a text that its device hadn't seen is still in a live note, just once.
  claim if succeeds and (old self).is_valid() {
    every id: ParagraphId {
      every version in (old @collection).versions(id) {
        if version.stamp.device != device and version.stamp.revision > submission.seen {
          @collection.versions(id).has(version)
            and @collection.home(id) is some(note)
            and @collection.status(note) is some(:live)
            and @collection.times_listed(note, id) == 1
        }
      }
    }
  }

  // No edit drops or changes any text that the history has kept.
  claim @history.keeps_past_texts(old @history)

  // An edit changes nothing unless its device is believed about what it has seen.
  claim identical(self, old self) or (old self).may_have_sent(device, submission.seen)
  claim if not (old self).may_have_sent(device, submission.seen) { fails Refusal.unknown_revision }
  claim identical(@visits, old @visits)

  // The only revision that it makes believable is its own, and not any that it jumped over.
  claim @revision == old @revision or @revision == (old @visits).revision_after(old @revision)
  claim if (old self).is_valid() {
    every other: Device {
      every seen: Revision {
        seen == @revision or @may_have_sent(other, seen) == (old self).may_have_sent(other, seen)
      }
    }
  }

  // A confirmed edit uses up its number for good, and one with a used number changes nothing.
  claim if succeeds { @receipts.has_used(device, submission.number) }
  claim @receipts.remembers(old @receipts)
  claim if (old @receipts).has_used(device, submission.number) { identical(self, old self) }

  if not @may_have_sent(device, submission.seen) { fail Refusal.unknown_revision }
  digest = sha256.sha256(json.encode(submission))
  if @receipts.find_repeat(device, submission.number, digest) is some(revision) { return revision }

  @revision = @visits.revision_after(@revision)
  author = Author { stamp: Stamp { device, revision: @revision }, seen: submission.seen }
  before = copy @collection
  change = submission.change.value
  edits.apply(edit @collection, @history, author, change)
  proof collection.an_edit_keeps_earlier_namings(before, @collection, old @revision, @revision)
  changed = difference.compare(before, @collection)
  for id in changed.homes(@collection) { sizes.check_note(@collection, id) }

  @feed.record(before, @collection, changed, @revision)
  @history.record(before, @collection, changed, author.stamp, change.cause(), now)
  @receipts.add(author.stamp, digest)
  @revision
}
